// The game: hold the basket level at the mark for a few seconds, and the mark moves on.
import ./controls { steps_a_second }

pub const steps_to_hold = 6 * steps_a_second
pub const level_degrees = 2.5

const marks = [5.0, 9.0, 3.0, 12.0, 7.0, 2.0, 14.0, 4.0]

pub type Standing = low | high | tilted_left | tilted_right | hovering

// `round` counts every hover, and `score` only those that the player flew from start to finish.
pub type Contest {
  pub readonly round: Size = 0,
  pub readonly score: Size = 0,
  pub readonly held: Int = 0,
  was_helped: Bool = false,
}
  claim 0 <= @held < steps_to_hold and @score <= @round

pub fn Contest.new() -> Contest { Contest {} }
pub fn Contest.mark_meters(self) -> F64 { marks[@round % marks.size] }
pub fn Contest.progress(self) -> F64 { F64(@held) / F64(steps_to_hold) }

// The band narrows as the player gets better.
pub fn Contest.leeway_meters(self) -> F64 { max(1.5 - F64(@score) * 0.15, 0.6) }

pub fn Contest.standing(self, meters: F64, degrees: F64) -> Standing {
  // Nobody hovers by sitting on the raft, hanging on the tether, or flying far from level.
  claim if meters <= 0.0 { result == :low }
  claim if meters >= 36.0 { result == :high }
  claim if degrees.abs() > 2.5 { result != :hovering }

  // However good the player gets, there's a band to hover in.
  claim if (meters - @mark_meters()).abs() <= 0.59 and degrees.abs() <= 2.5 { result == :hovering }

  if meters < @mark_meters() - @leeway_meters() { return :low }
  if meters > @mark_meters() + @leeway_meters() { return :high }
  if degrees < -level_degrees { return :tilted_left }
  if degrees > level_degrees { :tilted_right } else { :hovering }
}

// Time off the mark is taken away again, so a brief slip doesn't cost the whole hover.
pub fn Contest.step(edit self, standing: Standing, is_player: Bool) {
  claim if standing != :hovering or not is_player { @score == old @score }

  // A hover takes six seconds on the mark, and a step off it takes back just one step.
  spec is_done = standing == :hovering and old @held == 359
  claim @round == old @round + (if is_done { 1 } else { 0 })
  claim @held
    == (if is_done {
      0
    } else if standing == :hovering {
      old @held + 1
    } else {
      max(old @held - 1, 0)
    })

  claim @score == old @score or (is_done and @score == old @score + 1)

  @was_helped = not is_player or (@was_helped and @held > 0)
  @held = if standing == :hovering { @held + 1 } else { max(@held - 1, 0) }
  if @held < steps_to_hold { return }
  @held = 0
  @round += 1
  if not @was_helped { @score += 1 }
}
