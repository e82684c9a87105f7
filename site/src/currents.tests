import ./grid { cell_at }
import ./helpers { box }

test "a warm patch rises, and the air beside it sinks" {
  bag = Envelope(box())
  var flow = Currents(bag), warmth = zeros()
  warmth[cell_at(28, 25)] = 0.3
  flow.buoy(bag, warmth, 0.0)
  flow.settle(bag, zeros())
  expect flow.velocity_at(vec2(28.5, 25.5)).y < 0
  expect flow.velocity_at(vec2(32.5, 25.5)).y > 0
}

test "what swells in the crown comes out of the mouth" {
  bag = Envelope(box())
  var flow = Currents(bag), surplus = zeros()
  surplus[cell_at(15, 10)] = 3.0
  flow.settle(bag, surplus)
  expect (grid.cells_where(is_mouth).sum(cell => flow.down[cell]) - 3.0).abs() < 1e-9
}
