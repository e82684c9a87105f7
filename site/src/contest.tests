test "a hover has to be both at the mark and level" {
  game = Contest()
  expect game.standing(3.4, 0.0) == :low and game.standing(6.6, 0.0) == :high
  expect game.standing(5.0, -3.0) == :tilted_left and game.standing(5.0, 3.0) == :tilted_right
  expect game.standing(6.4, 2.0) == :hovering
}

test "the mark moves for anyone, but only the player's own hovers score" {
  var game = Contest()
  for step in 0..360 { game.step(:hovering, step > 100) }
  expect (game.mark_meters(), game.score) == (9.0, 0)
  for _ in 0..359 { game.step(:hovering, true) }
  game.step(:high, true)
  game.step(:hovering, true)
  expect game.score == 0
  game.step(:hovering, true)
  expect (game.mark_meters(), game.score) == (3.0, 1)
}
