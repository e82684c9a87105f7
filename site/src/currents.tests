import ./grid { cell_at }
import ./helpers { box, box_with_pocket }
import ./pose

test "a warm patch rises, and the air beside it sinks" {
  bag = Envelope(box())
  var flow = Currents(bag), warmth = zeros()
  warmth[cell_at(28, 25)] = 0.3
  flow.buoy(bag, warmth, 0.0)
  flow.settle(bag, zeros())
  expect flow.velocity_at(vec2(28.5, 25.5)).y < 0
  expect flow.velocity_at(vec2(32.5, 25.5)).y > 0
}

test "what swells in the crown comes out of the mouth" {
  bag = Envelope(box())
  var flow = Currents(bag), surplus = zeros()
  surplus[cell_at(15, 10)] = 3.0
  flow.settle(bag, surplus)
  expect (grid.cells_where(is_mouth).sum(cell => flow.down[cell]) - 3.0).abs() < 1e-9
}

test "in a tilted balloon, a warm patch rises toward the high side" {
  tilt = each(-0.4, 0.4)
  bag = Envelope(box())
  var flow = Currents(bag), warmth = zeros()
  warmth[cell_at(28, 25)] = 0.3
  flow.buoy(bag, warmth, tilt)
  flow.settle(bag, zeros())

  // Turned as the picture turns it, the patch's path is straight up.
  rising = flow.velocity_at(vec2(28.5, 25.5)).rotate(pose.Pose(0, F32(tilt)).turn)
  expect rising.y < 0 and rising.x.abs() < -0.02 * rising.y
}

test "a new wall stops the currents in its way, and those in the pocket behind it" {
  var flow = Currents(Envelope(box())), surplus = zeros()
  surplus[cell_at(15, 10)] = 3.0
  flow.settle(Envelope(box()), surplus)
  behind = grid.cells_where(cell => 14 <= column_of(cell) <= 20 and 10 <= row_of(cell) < 38)
  expect behind.all(cell => flow.across[cell] != 0.0 and flow.down[cell] != 0.0)
  flow.resew(Envelope(box_with_pocket()))
  expect behind.all(cell => flow.across[cell] == 0.0 and flow.down[cell] == 0.0)
}
