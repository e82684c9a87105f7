import ./grid
import ./helpers { box, box_with_pocket, paint_box }
import ./pilot
import ./shapes { Shape }

fn Balloon.run(edit self, is_burning: Bool, seconds: Int) {
  for _ in 0..seconds * 60 { @step(Controls { is_burning }) }
}

test "a burn lifts it several seconds later, and it sinks again as it cools" {
  var craft = Balloon(box(), warmth: 0.26)
  craft.run(true, 3)
  at_cutoff = craft.flight.meters()
  craft.run(false, 5)
  expect at_cutoff > 0 and craft.flight.meters() > 3 * at_cutoff
  craft.run(false, 30)
  expect craft.flight.height == 0
}

test "the side with a cold pocket hangs low" {
  var even = Balloon(box()), lopsided = Balloon(box_with_pocket())
  even.run(true, 3)
  lopsided.run(true, 4)
  lopsided.run(false, 12)
  expect even.flight.degrees().abs() < 0.2
  expect lopsided.flight.degrees() < -3
}

test "a hot box that's walled off above the collar comes back down" {
  set_time_limit(120s)
  var drawn = box()
  var craft = Balloon(drawn)
  craft.run(true, 15)
  paint_box(edit drawn, :wall, 14, 38, 42, 39)
  craft.resew(drawn)
  sealed = grid.cells_where(cell => drawn.is_hollow(cell) and grid.row_of(cell) < 38)
  expect craft.lift > craft.load and craft.flight.height > 0
  for _ in 0..120 * 60 {
    before = craft.inside.air.weights
    craft.step(Controls {})
    air = craft.inside.air
    expect sealed.all(cell => air.weights[cell] >= before[cell])
    expect air.weights.sum() == air.at_first + air.entered - air.left
  }

  expect craft.flight.height == 0
}

fn half_whale() -> Pattern {
  var drawn = Shape.whale.pattern()
  paint_box(edit drawn, :cut, 0, 0, 25, 48)
  drawn
}

fn Balloon.fly_by_pilot(edit self, seconds: Int) {
  for _ in 0..seconds * 60 { @step(pilot.steer(self, 5.0)) }
}

test "a lopsided balloon that's left unlit sits flat, and tilts as before when it's lit again" {
  set_time_limit(240s)
  drawn = [half_whale(), Shape.whale.pattern(), Shape.fox.pattern()][each(0..3)]
  var craft = Balloon(drawn, warmth: 0.24)
  craft.fly_by_pilot(30)
  in_flight = craft.flight.degrees()
  craft.run(false, 60)
  for _ in 0..120 * 60 {
    expect (craft.flight.height, craft.flight.tilt) == (0, 0)
    craft.step(Controls {})
  }

  craft.fly_by_pilot(30)
  expect craft.flight.meters() > 2.0 and (craft.flight.degrees() - in_flight).abs() < 2.0
  if drawn == half_whale() { expect craft.flight.degrees() < -10.0 }
}
