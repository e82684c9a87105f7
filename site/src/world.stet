// Everything that changes at the festival. It holds nothing on the GPU, so it outlives a lost one.
import shading { Vec2, mix }
import ./air { cold_weight }
import ./balloon { Balloon, stuck_after_redrawing }
import ./cloth { Cloth }
import ./contest { Contest }
import ./controls { Controls, step_seconds }
import ./cooling { cools_its_pockets, pockets_tend_to_cold }
import ./currents { flows_on }
import ./envelope { joins_on_by_the_left }
import ./flight { Flight }
import ./grid { Cell, column_of, twin_of }
import ./interior { is_fresh }
import ./lift { lift_of }
import ./motes { Motes }
import ./pattern { Pattern, has_same_parts, is_mirrored, is_symmetric }
import ./pilot
import ./pose { Pose }
import ./sewing { Filling, is_filled, is_resewn }
import ./stage { Framing, Stage }
import ./streak { Streak }

// The ground crew hand over a balloon that's nearly ready to lift.
const first_warmth = 0.24

// `close_up` goes from 0 in flight to 1 at the drawing table, where the balloon is shown upright
// and flat, however it's really flying.
pub type World {
  pub readonly craft: Balloon,
  pub readonly cloth: Cloth,
  pub readonly motes: Motes = Motes(),
  pub readonly game: Contest = Contest(),
  pub readonly streak: Streak = Streak(Contest()),
  pub readonly close_up: F32 = 0,
  pub readonly since_hover: F32 = 100,
  time: F64 = 0.0,
}
  // Only a launch begins a new ledger.
  claim every method except [launch] {
    @craft.inside.air.at_first == old @craft.inside.air.at_first
  }
  // Drawing never moves the balloon, and neither that nor a launch changes the contest.
  claim every method except [step, launch] { @craft.flight == old @craft.flight }
  claim every pub method except [step] { @game == old @game }
  // A flight's count has only hovers that the player scored.
  claim @streak.hovers <= @game.score

pub fn World.new(take drawn: Pattern) -> World {
  claim is_fresh(result.craft.inside, drawn) and result.craft.steps_stuck == 0

  craft = Balloon(drawn, warmth: first_warmth)
  World { cloth: Cloth(craft.inside.bag), craft }
}

pub fn World.launch(edit self, take drawn: Pattern) {
  claim is_fresh(@craft.inside, drawn) and @craft.steps_stuck == 0
  claim @streak == Streak(@game)

  @streak = Streak(@game)
  @craft = Balloon(drawn, warmth: first_warmth)
  @cloth = Cloth(@craft.inside.bag)
}

pub fn World.resew(edit self, take drawn: Pattern, filling: Filling = :cold) {
  claim @craft.inside.bag.pattern == drawn and is_resewn(old @craft.inside.air, @craft.inside.air)
  claim is_filled(old @craft.inside.air, @craft.inside.air, @craft.inside.bag, filling)
  claim flows_on(old @craft.inside.flow, @craft.inside.flow, @craft.inside.bag)
  claim @craft.steps_stuck == stuck_after_redrawing(old @craft, drawn)
  claim if has_same_parts(drawn, old @craft.inside.bag.pattern) {
    @streak == old @streak
  } else {
    @streak == Streak(@game)
  }

  // No stroke moves or stiffens the cloth that was already there.
  claim every cell in old @cloth.tied { identical(@cloth.knots[cell], (old @cloth.knots)[cell]) }

  if drawn == @craft.inside.bag.pattern { return }
  if not drawn.differs_only_in_dye(@craft.inside.bag.pattern) { @streak = Streak(@game) }
  @craft.resew(drawn, filling: filling)
  @cloth.resew(@craft.inside.bag, @flying_pose())
}

// Copies the left half onto the right, and has the crew warm what that adds, if they can.
pub fn World.mirror(edit self) {
  spec before = old @craft.inside
  claim is_mirrored(before.bag.pattern, @craft.inside.bag.pattern)
  claim if is_symmetric(before.bag.pattern) { identical(self, old self) }
  claim identical(self, resewn(old self, @craft.inside.bag.pattern, :like_twin))
  claim is_symmetric(before.bag.pattern) or @craft.lift == lift_of(@craft.inside.air).total

  // All that it adds is on the right. What's open to the mouth is no warmer and no colder than the
  // same place on the left, and the rest is cold.
  claim every cell: Cell {
    if @craft.inside.air.is_inside[cell] and not before.air.is_inside[cell] {
      column_of(cell) >= 28
        and @craft.inside.air.is_inside[twin_of(cell)]
        and @craft.inside.air.weights[cell]
          == (if @craft.inside.bag.is_room[cell] {
            @craft.inside.air.weights[twin_of(cell)]
          } else {
            cold_weight
          })
    }
  }

  var drawn = @craft.inside.bag.pattern
  drawn.mirror()
  @resew(drawn, filling: :like_twin)
  proof joins_on_by_the_left(before.bag, @craft.inside.bag)
  proof joins_on_by_the_left(@craft.inside.bag, @craft.inside.bag)
}

spec fn resewn(before: World, drawn: Pattern, filling: Filling) -> World {
  var after = before
  after.resew(drawn, filling: filling)
  after
}

// With no `player`, the festival's pilot flies.
pub fn World.step(edit self, player: Controls?, is_drawing: Bool) {
  // It flies and scores the same whatever the cloth, the motes, the clock and the drawing table do.
  claim identical(@craft, flown(old @craft, old @game, player))
  claim @game == judged(old @game, @craft.flight, player is not none)

  // In the air, the count rises just with the score, but for a hover that began before it did.
  claim if @craft.flight.height == 0 {
    @streak == Streak(@game)
  } else {
    @streak.hovers
        == old @streak.hovers
          + (if old @streak.is_spoiled { 0 } else { @game.score - old @game.score })
      and @streak.is_spoiled == (old @streak.is_spoiled and @game.held > 0)
  }

  claim @craft.inside.bag == old @craft.inside.bag
  claim cools_its_pockets(old @craft.inside.air, @craft.inside.air, @craft.inside.bag)
  claim pockets_tend_to_cold(old @craft.inside.air, @craft.inside.air, @craft.inside.bag)

  @time += step_seconds
  @craft.step(player else pilot.steer(@craft, @game.mark_meters()))
  @judge(player is not none)
  @cloth.step(@craft.inside, @flying_pose(), F32(@time))
  @motes.step(@craft)
  @close_up = mix(@close_up, if is_drawing { 1 } else { 0 }, 0.12)
}

spec fn flown(before: Balloon, game: Contest, player: Controls?) -> Balloon {
  hands = player else pilot.steer(before, game.mark_meters())
  var after = before
  after.step(hands)
  after
}

spec fn judged(before: Contest, flying: Flight, is_player: Bool) -> Contest {
  standing = before.standing(flying.meters(), flying.degrees())
  var after = before
  after.step(standing, is_player)
  after
}

fn World.judge(edit self, is_player: Bool) {
  before = copy @game
  @game.step(@game.standing(@craft.flight.meters(), @craft.flight.degrees()), is_player)
  @streak.step(before, @game, @craft.flight.height == 0)
  @since_hover = if @game.round > before.round { 0 } else { @since_hover + F32(step_seconds) }
}

fn World.flying_pose(self) -> Pose {
  Pose(F32(@craft.flight.meters()), F32(@craft.flight.radians()))
}

// The pose that's shown, which comes upright at the drawing table.
pub fn World.pose(self) -> Pose {
  Pose(F32(@craft.flight.meters()), F32(@craft.flight.radians()) * (1 - @close_up))
}

pub fn World.stage(self, pixels: Vec2) -> Stage {
  height = F32(@craft.flight.meters())
  framing = Framing.of_flight(height) * (1 - @close_up) + Framing.of_paper(height) * @close_up

  // The shaders' clock starts again every hour, before an F32 gets too coarse for it.
  Stage(framing, pixels, F32(@time % 3600.0))
}

// The point of the paper that shows at `at`, in a picture whose size is `pixels`.
pub fn World.paper_at(self, at: Vec2, pixels: Vec2) -> Vec2 {
  @pose().to_paper(@stage(pixels).near_at(at / pixels))
}
