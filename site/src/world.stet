// Everything that changes at the festival. It holds nothing on the GPU, so it outlives a lost one.
import shading { Vec2 }
import ./balloon { Balloon }
import ./controls { step_seconds }
import ./pattern { Pattern }
import ./cloth { Cloth }
import ./pilot
import ./pose { Pose }
import ./stage { Framing, Stage }

// The ground crew hand over a balloon that's nearly ready to lift.
const first_warmth = 0.24

pub type World {
  pub readonly craft: Balloon,
  pub readonly cloth: Cloth,
  framing: Framing = Framing.of_flight(0),
  time: F64 = 0.0,
}

pub fn World.new(take drawn: Pattern) -> World {
  craft = Balloon(drawn, warmth: first_warmth)
  World { cloth: Cloth(craft.inside.bag), craft }
}

pub fn World.step(edit self) {
  @time += step_seconds
  @craft.step(pilot.steer(@craft, 6.0))
  @cloth.step(@craft.inside, F32(@time))
  @framing += (Framing.of_flight(F32(@craft.flight.meters())) - @framing) * 0.08
}

pub fn World.pose(self) -> Pose {
  Pose(F32(@craft.flight.meters()), F32(@craft.flight.radians()))
}

// The shaders' clock starts again every hour, before an F32 gets too coarse for it.
pub fn World.stage(self, pixels: Vec2) -> Stage { Stage(@framing, pixels, F32(@time % 3600.0)) }
