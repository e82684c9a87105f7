import ./grid
import ./helpers { box, box_with_pocket, paint_box }

fn Balloon.run(edit self, is_burning: Bool, seconds: Int) {
  for _ in 0..seconds * 60 { @step(Controls { is_burning }) }
}

test "a burn lifts it several seconds later, and it sinks again as it cools" {
  var craft = Balloon(box(), warmth: 0.26)
  craft.run(true, 3)
  at_cutoff = craft.flight.meters()
  craft.run(false, 5)
  expect at_cutoff > 0 and craft.flight.meters() > 3 * at_cutoff
  craft.run(false, 30)
  expect craft.flight.height == 0
}

test "the side with a cold pocket hangs low" {
  var even = Balloon(box()), lopsided = Balloon(box_with_pocket())
  even.run(true, 3)
  lopsided.run(true, 4)
  lopsided.run(false, 12)
  expect even.flight.degrees().abs() < 0.2
  expect lopsided.flight.degrees() < -3
}

test "a hot box that's walled off above the collar comes back down" {
  set_time_limit(120s)
  var drawn = box()
  var craft = Balloon(drawn)
  craft.run(true, 15)
  paint_box(edit drawn, :wall, 14, 38, 42, 39)
  craft.resew(drawn)
  sealed = grid.cells_where(cell => drawn.is_hollow(cell) and grid.row_of(cell) < 38)
  expect craft.lift > craft.load and craft.flight.height > 0
  for _ in 0..120 * 60 {
    before = craft.inside.air.weights
    craft.step(Controls {})
    air = craft.inside.air
    expect sealed.all(cell => air.weights[cell] >= before[cell])
    expect air.weights.sum() == air.at_first + air.entered - air.left
  }

  expect craft.flight.height == 0
}
