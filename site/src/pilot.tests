import ./shapes { Shape }

test "the pilot brings every ready-made balloon to the mark, and keeps it there" {
  set_time_limit(120s)
  var craft = Balloon(Shape.all[each(0..6)].pattern(), warmth: 0.2)
  for step in 0..40 * 60 {
    craft.step(steer(craft, 10.0))
    if step > 25 * 60 { expect (craft.flight.meters() - 10.0).abs() < 1.5 }
  }
}
