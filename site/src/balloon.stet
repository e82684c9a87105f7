// A whole balloon: the air in it, and the flight that comes of that.
import ./controls { Controls }
import ./cooling { cools_its_pockets, pockets_tend_to_cold }
import ./currents { flows_on }
import ./flight { Flight, Load, is_between_level_and, is_resting, turns_with_the_lift }
import ./interior { Interior, is_fresh }
import ./lift { Lift, lift_of }
import ./pattern { Pattern, has_same_parts }
import ./sewing { Filling, is_filled, is_resewn }
import ./vents { can_vent, has_working_vent }

// These are in milligrams. All cloth has to be carried, whether or not the heat reaches it.
const basket_weight = 40_000_000
const patch_weight = 230_000

// `flame` fades between 0.0 and 1.0 as the burner goes out and lights. `lift` is the last step's,
// unless the crew have warmed new cloth since.
// `steps_stuck` is how long it has sat on the raft with the burner lit and no working vent open.
pub type Balloon {
  pub readonly inside: Interior,
  pub readonly flight: Flight,
  pub readonly load: Load,
  pub readonly lift: Int = 0,
  pub readonly hands: Controls = Controls {},
  pub readonly flame: F64 = 0.0,
  pub readonly steps_stuck: Size = 0,
}
  claim @load == basket_weight + patch_weight * @inside.bag.is_attached.count(is_cloth => is_cloth)
  claim if @steps_stuck > 0 { @flight.height == 0 and @hands.is_burning }
  // So redrawing a balloon never moves or turns it.
  claim every method except [step] { @flight == old @flight }

// With some `warmth`, the ground crew have already stood it up.
pub fn Balloon.new(take drawn: Pattern, warmth: F64 = 0.0) -> Balloon {
  claim is_fresh(result.inside, drawn) and result.steps_stuck == 0

  inside = Interior(drawn, warmth: warmth)
  Balloon { load: load_of(inside), inside, flight: Flight() }
}

fn load_of(inside: Interior) -> Load {
  basket_weight + patch_weight * inside.bag.is_attached.count(is_attached => is_attached)
}

pub fn Balloon.resew(edit self, take drawn: Pattern, filling: Filling = :cold) {
  claim @inside.bag.pattern == drawn and is_resewn(old @inside.air, @inside.air)
  claim is_filled(old @inside.air, @inside.air, @inside.bag, filling)
  claim flows_on(old @inside.flow, @inside.flow, @inside.bag)
  claim @steps_stuck == stuck_after_redrawing(old self, drawn)
  claim if filling == :like_twin { @lift == lift_of(@inside.air).total }

  if not drawn.differs_only_in_dye(@inside.bag.pattern) { @steps_stuck = 0 }
  @inside.resew(drawn, filling: filling)
  @load = load_of(@inside)

  // The pilot steers by `lift` before the next step works it out. Warm new cells lift at once, and
  // without this their cloth would seem for that step to be all load. Cold ones add no lift, and
  // what a cut takes away waits for the next step.
  if filling == :like_twin { @lift = lift_of(@inside.air).total }
}

// A change to anything but dye starts the count again.
pub spec fn stuck_after_redrawing(before: Balloon, drawn: Pattern) -> Int {
  if has_same_parts(drawn, before.inside.bag.pattern) { before.steps_stuck } else { 0 }
}

pub fn Balloon.step(edit self, hands: Controls) {
  claim @inside.bag == old @inside.bag and identical(@hands, hands)
  claim identical(@inside, aired(old @inside, hands, old @flight.radians()))
  claim cools_its_pockets(old @inside.air, @inside.air, @inside.bag)
  claim pockets_tend_to_cold(old @inside.air, @inside.air, @inside.bag)
  claim @lift == lift_of(@inside.air).total

  // The flame is no rocket. Whatever the pilot does, it's the air that has to lift the load.
  claim if @lift <= @load and old @flight.climb <= 0 { @flight.height <= old @flight.height }

  // Nor does the flame or a cord turn it. Its flight depends on nothing but its air and its load.
  claim @flight == flown(old @flight, lift_of(@inside.air), @load)
  claim is_resting(@flight, lift_of(@inside.air), @load)
    or turns_with_the_lift(old @flight, @flight, lift_of(@inside.air), @load)
  claim if @flight.height == 0 and 4 * @lift < @load {
    is_between_level_and(old @flight.tilt, @flight.tilt)
      and @flight.steps_at_rest == old @flight.steps_at_rest + 1
  }

  // Any break starts the count again.
  spec is_trying = hands.is_burning and not has_working_vent(old @inside.bag, hands)
  claim @steps_stuck == (if is_trying and @flight.height == 0 { old @steps_stuck + 1 } else { 0 })

  @hands = hands
  @flame += ((if hands.is_burning { 1.0 } else { 0.0 }) - @flame) * 0.16
  @inside.step(hands, @flight.radians())
  lifting = lift_of(@inside.air)
  @lift = lifting.total
  @flight.rise(lifting, @load)
  @flight.turn(lifting, @load)
  is_stuck = @flight.height == 0 and hands.is_burning and not can_vent(@inside.bag, hands)
  @steps_stuck = if is_stuck { @steps_stuck + 1 } else { 0 }
}

spec fn aired(before: Interior, hands: Controls, tilt: F64) -> Interior {
  var after = before
  after.step(hands, tilt)
  after
}

spec fn flown(before: Flight, lifting: Lift, load: Load) -> Flight {
  var after = before
  after.rise(lifting, load)
  after.turn(lifting, load)
  after
}

// Lift that's left over, as a share of the load.
pub fn Balloon.spare_lift(self) -> F64 { F64(@lift) / F64(@load) - 1.0 }
