// How a balloon rises and tilts on its tether. It's given the air's lift, and never sees the
// burner.
import ./controls { steps_a_second }
import ./lift { Lift }

// Heights and slopes are kept in millionths.
const unit = 1_000_000

pub const tether = 36 * unit
const steepest = 600_000

// How fast a balloon would gather speed if its lift were twice its load, in millionths of a meter
// a second at each step. It's slow because tonnes of air have to be moved along with it.
const climb_gain = 42_000
const turning_inertia = 4200

const steps_to_settle = 4 * steps_a_second

// The weight of the cloth, the basket and the crew, in milligrams.
pub type Load = Int where it > 0

// `climb` and `spin` are changes in a second. `tilt` is a slope, and is positive to the right.
// `steps_at_rest` is how long the raft has been settling it.
pub type Flight {
  pub readonly height: Int = 0,
  pub readonly climb: Int = 0,
  pub readonly tilt: Int = 0,
  pub readonly spin: Int = 0,
  pub readonly steps_at_rest: Size = 0,
}
  // It never sinks into the lake, breaks its tether or turns over.
  claim 0 <= @height <= tether and -steepest <= @tilt <= steepest
  // Once it has rested for five seconds, it's level.
  claim if @steps_at_rest >= 300 { @tilt == 0 }
  // It's never behind with settling, so it never has to catch up in a jump.
  claim is_on_time(@tilt, @steps_at_rest)

pub fn Flight.new() -> Flight {
  claim (result.height, result.climb, result.tilt, result.spin) == (0, 0, 0, 0)

  Flight {}
}

pub fn Flight.meters(self) -> F64 { F64(@height) / F64(unit) }
pub fn Flight.meters_a_second(self) -> F64 { F64(@climb) / F64(unit) }
pub fn Flight.radians(self) -> F64 { (F64(@tilt) / F64(unit)).atan() }
pub fn Flight.degrees(self) -> F64 { @radians().to_degrees() }

pub fn Flight.rise(edit self, lift: Lift, load: Load) {
  // Nothing but air that outlifts the load can start a balloon upward.
  claim if lift.total <= load and old @climb <= 0 { @climb <= 0 and @height <= old @height }
  claim if lift.total >= load and old @climb >= 0 { @climb >= 0 and @height >= old @height }

  // A hundredth more or less than the load is enough to move it.
  claim if 100 * lift.total >= 101 * load and old @climb >= 0 {
    @height > old @height or @height == tether
  }

  claim if 100 * lift.total <= 99 * load and old @climb <= 0 {
    @height < old @height or @height == 0
  }

  claim (@tilt, @spin, @steps_at_rest) == (old @tilt, old @spin, old @steps_at_rest)

  @climb = @climb * 993 / 1000 + (lift.total - load) * climb_gain / load
  wanted = @height + @climb / steps_a_second
  @height = wanted.clamp(0, tether)
  if @height != wanted { @climb = 0 }
}

// The balloon turns until the center of its lift is over the basket, unless the raft settles it.
pub fn Flight.turn(edit self, lift: Lift, load: Load) {
  spec was_level = old @tilt == 0 and old @spin == 0
  spec rests = is_resting(old self, lift, load)

  // A level balloon stays so while its sides lift equally, and its lighter side never dips.
  claim if was_level and lift.moment_across >= 0 { @tilt <= 0 and @spin <= 0 }
  claim if was_level and lift.moment_across <= 0 { @tilt >= 0 and @spin >= 0 }
  claim if not rests and lift == Lift {} and old @spin == 0 { @tilt == old @tilt and @spin == 0 }
  claim (@height, @climb) == (old @height, old @climb)
  claim rests or turns_with_the_lift(old self, self, lift, load)

  // Whatever its air does, a resting balloon gets nearer to level at each step, and stays there.
  claim if rests {
    is_between_level_and(old @tilt, @tilt) and (@tilt == 0 or @tilt != old @tilt)
  }

  claim @steps_at_rest == (if rests { old @steps_at_rest + 1 } else { 0 })

  // The raft only takes away from the spin and the tilt that the air alone would give.
  spec air_spin = (old self).spin_from_air(lift, load)
  spec air_tilt = (old @tilt + air_spin / 60).clamp(-steepest, steepest)
  claim if rests { is_between_level_and(air_tilt, @tilt) } else { @tilt == air_tilt }
  claim @spin == air_spin or (@spin == 0 and (rests or @tilt.abs() == steepest))

  // The raft never turns a balloon by as much as a quarter of a degree in a step.
  claim (@tilt - old @tilt).abs() <= max((air_tilt - old @tilt).abs(), 4000)

  @spin = @spin_from_air(lift, load)
  wanted = @tilt + @spin / steps_a_second
  if @height == 0 and 4 * lift.total < load {
    // The raft is a stop that closes in on level. It gives no spin, which could carry on past it.
    stop = eased(@tilt, @steps_at_rest)
    @tilt = wanted.clamp(min(stop, 0), max(stop, 0))
    @steps_at_rest += 1
  } else {
    @tilt = wanted.clamp(-steepest, steepest)
    @steps_at_rest = 0
  }

  if @tilt != wanted { @spin = 0 }
}

fn Flight.spin_from_air(self, lift: Lift, load: Load) -> Int {
  torque = lift.moment_across * unit + lift.moment_up * @tilt
  @spin * 984 / 1000 - torque / load / turning_inertia
}

// What one more step of settling leaves of a tilt.
fn eased(tilt: Int, steps: Size) -> Int {
  claim is_between_level_and(tilt, result) and (result == 0 or result != tilt)
  claim if is_on_time(tilt, steps) { is_on_time(result, steps + 1) }
  claim if is_on_time(tilt, steps) { (tilt - result).abs() <= 4000 }

  if steps >= steps_to_settle { return 0 }
  (before, after) = (unsettled(steps), unsettled(steps + 1))
  proof follows_the_curve(tilt, before, after)
  tilt * after / before
}

// A resting balloon's tilt falls in proportion to this curve, which starts and ends gently.
fn unsettled(steps: Int) -> Int {
  left = max(steps_to_settle - steps, 0)
  left * left * (3 * steps_to_settle - 2 * left)
}

// The curve falls by at most a 160th of its height in a step.
proof fn follows_the_curve(tilt: Int, before: Int, after: Int) {
  require after >= 0 and 0 < 160 * (before - after) <= unsettled(0)

  spec was_on_time = tilt.abs() * unsettled(0) <= steepest * before
  spec rest = tilt * after / before
  claim if was_on_time { rest.abs() * unsettled(0) <= steepest * after }
  claim if was_on_time { (tilt - rest).abs() <= 4000 }
}

// Whether a tilt is no more than the curve would have left of the steepest.
spec fn is_on_time(tilt: Int, steps: Int) -> Bool {
  tilt.abs() * unsettled(0) <= steepest * unsettled(steps)
}

// A balloon rests while it's on the raft with a lift of less than a quarter of its load.
pub spec fn is_resting(flying: Flight, lift: Lift, load: Load) -> Bool {
  flying.height == 0 and 4 * lift.total < load
}

pub spec fn is_between_level_and(limit: Int, tilt: Int) -> Bool {
  0 <= tilt <= limit or limit <= tilt <= 0
}

// From any tilt, a balloon turns so as to bring its lift over the basket, and never the other way.
pub spec fn turns_with_the_lift(before: Flight, after: Flight, lift: Lift, load: Load) -> Bool {
  // This is the lift times how far it is to the right of the basket, in millionths of a half cell.
  overhang = lift.moment_across * unit + lift.moment_up * before.tilt
  turns_away(overhang, load, before.tilt, before.spin, after.tilt, after.spin)
    and turns_away(-overhang, load, -before.tilt, -before.spin, -after.tilt, -after.spin)
}

// While its lift overhangs one side, it gathers no spin that way, and doesn't start to tilt that
// way. A load's worth of lift that overhangs by an eighth of a meter does turn it the other way.
spec fn turns_away(
  overhang: Int,
  load: Int,
  tilt: Int,
  spin: Int,
  new_tilt: Int,
  new_spin: Int,
) -> Bool {
  (if overhang >= 0 { new_spin <= max(spin, 0) and (spin > 0 or new_tilt <= tilt) })
    and (if 2 * overhang >= load * unit and spin <= 0 { new_tilt < tilt or new_tilt == -steepest })
}
