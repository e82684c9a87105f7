const load = 250_000_000

test "spare lift takes seconds to show, and the tether stops it" {
  var flying = Flight()
  for _ in 0..60 { flying.rise(Lift { total: 300_000_000 }, load) }
  expect 0.1 < flying.meters() < 0.3
  for _ in 0..300 { flying.rise(Lift { total: 300_000_000 }, load) }
  expect flying.meters() > 4
  for _ in 0..3000 { flying.rise(Lift { total: 300_000_000 }, load) }
  expect (flying.meters(), flying.climb) == (36.0, 0)
}

test "it settles with its center of lift over the basket" {
  var flying = Flight()
  lopsided = Lift { total: load, moment_across: 5 * load, moment_up: 50 * load }
  for _ in 0..1200 { flying.turn(lopsided, load) }
  expect (flying.degrees() + 5.71).abs() < 0.02
}

test "from the steepest tilt, even lift brings it back to level" {
  side = each(-1, 1)
  var flying = Flight()
  for _ in 0..600 {
    flying.turn(Lift { total: load, moment_across: side * 60 * load, moment_up: 50 * load }, load)
  }

  expect (flying.tilt, flying.spin) == (-side * 600_000, 0)
  expect (flying.degrees() + F64(side) * 30.96).abs() < 0.01
  for _ in 0..1200 {
    flying.turn(Lift { total: load, moment_up: 50 * load }, load)
  }

  expect flying.degrees().abs() < 0.02
}

type Slope = Int where -600_000 <= it <= 600_000
type WeakLift = Int where 0 <= it < load / 4
type ArmAcross = Int where -55 <= it <= 55
type ArmUp = Int where 17 <= it <= 107

// Less than a quarter of the load, with its center anywhere on the paper.
data Puff { total: WeakLift, across: ArmAcross, up: ArmUp }

fn Puff.lift(self) -> Lift {
  Lift { total: @total, moment_across: @total * @across, moment_up: @total * @up }
}

test "however it lands and its last warm air shifts, it's level in five seconds, and stays so" (
  tilt: Slope,
  spin: Slope,
  puffs: [Puff; 8],
) {
  var resting = Flight { tilt, spin }
  for second, puff in puffs {
    for _ in 0..60 {
      if second >= 5 { expect resting.tilt == 0 }
      resting.rise(puff.lift(), load)
      resting.turn(puff.lift(), load)
    }
  }
}

test "the raft eases a cold balloon level, slowly at first and at the last" {
  side = each(-1, 1)
  var resting = Flight { tilt: side * 600_000 }, turns = List<F64>()
  for _ in 0..4 * 60 {
    before = resting.degrees()
    resting.turn(Lift {}, load)
    turns.push(F64(side) * (before - resting.degrees()))
  }

  expect resting.tilt == 0 and turns.all(degrees => 0.0 <= degrees < 0.25)
  expect turns[..15].sum() < 0.5 and turns[225..].sum() < 0.5
}

test "the raft leaves alone a balloon that's just off it, or that lifts a quarter of its load" {
  (height, total) = each((1, 0), (0, load / 4))
  var tilted = Flight { height, tilt: 250_000 }
  for _ in 0..600 { tilted.turn(Lift { total }, load) }
  expect tilted.tilt == 250_000
}
