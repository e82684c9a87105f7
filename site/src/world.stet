// Everything that changes at the festival. It holds nothing on the GPU, so it outlives a lost one.
import shading { Vec2 }
import ./balloon { Balloon }
import ./controls { step_seconds }
import ./pattern { Pattern }
import ./pilot
import ./stage { Framing, Stage }

// The ground crew hand over a balloon that's nearly ready to lift.
const first_warmth = 0.24

pub type World {
  pub readonly craft: Balloon,
  framing: Framing = Framing.of_flight(0),
  time: F64 = 0.0,
}

pub fn World.new(take drawn: Pattern) -> World {
  World { craft: Balloon(drawn, warmth: first_warmth) }
}

pub fn World.step(edit self) {
  @time += step_seconds
  @craft.step(pilot.steer(@craft, 6.0))
  @framing += (Framing.of_flight(F32(@craft.flight.meters())) - @framing) * 0.08
}

// The shaders' clock starts again every hour, before an F32 gets too coarse for it.
pub fn World.stage(self, pixels: Vec2) -> Stage { Stage(@framing, pixels, F32(@time % 3600.0)) }
