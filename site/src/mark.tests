import ./pose { Pose }

// The height at which the basket's floor is drawn level with this light.
fn meters_at(light: Light) -> F64 { F64(Pose(0, 0).basket.y - light.at.y) }

test "the lights stand at the edges of the band, as it moves and narrows" {
  var game = Contest()
  for _ in 0..each(0..9) * 360 { game.step(:hovering, true) }
  heights = lights_of(game, 0).map(meters_at)
  expect heights.count(
    meters => game.standing(meters - 0.001, 0.0) == :low
      and game.standing(meters + 0.001, 0.0) == :hovering
  ) == 24
  expect heights.count(
    meters => game.standing(meters - 0.001, 0.0) == :hovering
      and game.standing(meters + 0.001, 0.0) == :high
  ) == 24
}

test "the lights turn gold from the outside in" {
  (steps, gold_count) = each((0, 0), (180, 24), (359, 48))
  var game = Contest()
  for _ in 0..steps { game.step(:hovering, true) }
  inward = lights_of(game, 0).sorted_by(light => -light.at.x.abs())
  expect inward.map(light => light.color.r > light.color.b)
    == List.filled_by(48, i => i < gold_count)
}
