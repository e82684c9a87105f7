// How a balloon rises and tilts on its tether. It's given the air's lift, and never sees the
// burner.
import ./controls { steps_a_second }
import ./lift { Lift }

// Heights and slopes are kept in millionths.
const unit = 1_000_000

pub const tether = 36 * unit
const steepest = 600_000

// How fast a balloon would gather speed if its lift were twice its load, in millionths of a meter
// a second at each step. It's slow because tonnes of air have to be moved along with it.
const climb_gain = 42_000
const turning_inertia = 4200

// The weight of the cloth, the basket and the crew, in milligrams.
pub type Load = Int where it > 0

// `climb` and `spin` are changes in a second. `tilt` is a slope, and is positive to the right.
pub type Flight {
  pub readonly height: Int = 0,
  pub readonly climb: Int = 0,
  pub readonly tilt: Int = 0,
  pub readonly spin: Int = 0,
}
  // It never sinks into the lake, breaks its tether or turns over.
  claim 0 <= @height <= tether and -steepest <= @tilt <= steepest

pub fn Flight.new() -> Flight {
  claim (result.height, result.climb, result.tilt, result.spin) == (0, 0, 0, 0)

  Flight {}
}

pub fn Flight.meters(self) -> F64 { F64(@height) / F64(unit) }
pub fn Flight.meters_a_second(self) -> F64 { F64(@climb) / F64(unit) }
pub fn Flight.radians(self) -> F64 { (F64(@tilt) / F64(unit)).atan() }
pub fn Flight.degrees(self) -> F64 { @radians().to_degrees() }

pub fn Flight.rise(edit self, lift: Lift, load: Load) {
  // Nothing but air that outlifts the load can start a balloon upward.
  claim if lift.total <= load and old @climb <= 0 { @climb <= 0 and @height <= old @height }
  claim if lift.total >= load and old @climb >= 0 { @climb >= 0 and @height >= old @height }

  // A hundredth more or less than the load is enough to move it.
  claim if 100 * lift.total >= 101 * load and old @climb >= 0 {
    @height > old @height or @height == tether
  }

  claim if 100 * lift.total <= 99 * load and old @climb <= 0 {
    @height < old @height or @height == 0
  }

  claim (@tilt, @spin) == (old @tilt, old @spin)

  @climb = @climb * 993 / 1000 + (lift.total - load) * climb_gain / load
  wanted = @height + @climb / steps_a_second
  @height = wanted.clamp(0, tether)
  if @height != wanted { @climb = 0 }
}

// The balloon turns until the center of its lift is over the basket.
pub fn Flight.turn(edit self, lift: Lift, load: Load) {
  spec was_level = old @tilt == 0 and old @spin == 0

  // A level balloon stays so while its sides lift equally, and its lighter side never dips.
  claim if was_level and lift.moment_across >= 0 { @tilt <= 0 and @spin <= 0 }
  claim if was_level and lift.moment_across <= 0 { @tilt >= 0 and @spin >= 0 }
  claim if lift == Lift {} and old @spin == 0 { @tilt == old @tilt and @spin == 0 }
  claim (@height, @climb) == (old @height, old @climb)
  claim turns_with_the_lift(old self, self, lift, load)

  // Whatever its air does, a resting balloon gets nearer to level at each step, and stays there.
  claim if is_resting(old self, lift, load) {
    is_between_level_and(old @tilt, @tilt) and (@tilt == 0 or @tilt != old @tilt)
  }

  torque = lift.moment_across * unit + lift.moment_up * @tilt
  @spin = @spin * 984 / 1000 - torque / load / turning_inertia
  wanted = @tilt + @spin / steps_a_second
  @tilt = wanted.clamp(-steepest, steepest)
  if @tilt != wanted { @spin = 0 }
}

// A balloon rests while it's on the raft with a lift of less than a quarter of its load.
pub spec fn is_resting(flying: Flight, lift: Lift, load: Load) -> Bool {
  flying.height == 0 and 4 * lift.total < load
}

spec fn is_between_level_and(limit: Int, tilt: Int) -> Bool {
  0 <= tilt <= limit or limit <= tilt <= 0
}

// From any tilt, a balloon turns so as to bring its lift over the basket, and never the other way.
pub spec fn turns_with_the_lift(before: Flight, after: Flight, lift: Lift, load: Load) -> Bool {
  // This is the lift times how far it is to the right of the basket, in millionths of a half cell.
  overhang = lift.moment_across * unit + lift.moment_up * before.tilt
  turns_away(overhang, load, before.tilt, before.spin, after.tilt, after.spin)
    and turns_away(-overhang, load, -before.tilt, -before.spin, -after.tilt, -after.spin)
}

// While its lift overhangs one side, it gathers no spin that way, and doesn't start to tilt that
// way. A load's worth of lift that overhangs by an eighth of a meter does turn it the other way.
spec fn turns_away(
  overhang: Int,
  load: Int,
  tilt: Int,
  spin: Int,
  new_tilt: Int,
  new_spin: Int,
) -> Bool {
  (if overhang >= 0 { new_spin <= max(spin, 0) and (spin > 0 or new_tilt <= tilt) })
    and (if 2 * overhang >= load * unit and spin <= 0 { new_tilt < tilt or new_tilt == -steepest })
}
