test "a hover has to be both at the mark and level" {
  game = Contest()
  expect game.standing(3.4, 0.0) == :low and game.standing(6.6, 0.0) == :high
  expect game.standing(5.0, -3.0) == :tilted_left and game.standing(5.0, 3.0) == :tilted_right
  expect game.standing(6.4, 2.0) == :hovering
}

test "the mark moves for anyone, but only the player's own hovers score" {
  var game = Contest()
  for step in 0..360 { game.step(:hovering, step > 100) }
  expect (game.mark_meters(), game.score) == (9.0, 0)
  for _ in 0..359 { game.step(:hovering, true) }
  game.step(:high, true)
  game.step(:hovering, true)
  expect game.score == 0
  game.step(:hovering, true)
  expect (game.mark_meters(), game.score) == (3.0, 1)
}

// Heights are kept in millionths of a meter.
const hair = 0.000001

test "the very edges of the band and of level count, and a hair beyond them doesn't" {
  game = Contest()
  expect game.standing(each(3.5, 6.5), each(-2.5, 2.5)) == :hovering
  expect game.standing(3.5 - hair, 0.0) == :low and game.standing(6.5 + hair, 0.0) == :high
  expect game.standing(5.0, -2.5 - hair) == :tilted_left
  expect game.standing(5.0, 2.5 + hair) == :tilted_right
}

test "the height is put right before the tilt" {
  (game, degrees) = (Contest(), each(-10.0, 10.0))
  expect game.standing(3.0, degrees) == :low and game.standing(7.0, degrees) == :high
}

fn Contest.hover(edit self, is_player: Bool) {
  for _ in 0..360 { @step(:hovering, is_player) }
}

fn Contest.has_band(self, bottom: F64, top: F64) -> Bool {
  [bottom - hair, bottom + hair, top - hair, top + hair].map(meters => @standing(meters, 0.0))
    == [:low, :hovering, :hovering, :high]
}

test "each of the player's hovers narrows the band, down to 1.2 m, and the marks come round again" {
  var game = Contest()
  for (bottom, top) in [
    (3.5, 6.5), (7.65, 10.35), (1.8, 4.2), (10.95, 13.05), (6.1, 7.9), (1.25, 2.75), (13.4, 14.6),
    (3.4, 4.6), (4.4, 5.6), (8.4, 9.6),
  ] {
    expect game.has_band(bottom, top)
    game.hover(true)
  }
}

test "the pilot's hovers leave the band as wide as it was" {
  var game = Contest()
  game.hover(true)
  game.hover(false)
  game.hover(false)
  expect game.has_band(10.65, 13.35)
}

table Length | steps: Int {
  moment     | 1
  second     | 60
  nearly     | 359
  whole      | 360
}

data Spell { is_on_mark: Bool, is_player: Bool, length: Length }

test "the score agrees with a record of who flew each hover" (spells: List<Spell>, miss: Standing) {
  var game = Contest(), held = 0, flown_by = List<Bool>(), hovers = List<Bool>()
  for spell in spells {
    standing = if spell.is_on_mark { Standing.hovering } else { miss }
    for _ in 0..spell.length.steps {
      game.step(standing, spell.is_player)
      flown_by.push(spell.is_player)
      held += if standing == :hovering { 1 } else { -1 }
      if held == 360 { hovers.push(not flown_by.has(false)) }
      if held <= 0 or held == 360 { (held, flown_by) = (0, []) }
    }

    expect (game.round, game.score) == (hovers.size, hovers.count(is_own => is_own))
    expect game.progress() == F64(held) / 360.0
  }
}
