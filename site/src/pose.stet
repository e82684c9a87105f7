// Where the balloon's paper is in the near world.
import shading { Vec2, direction, vec2 }
import ./grid { cell_meters }
import ./lift { basket_row }
import ./pattern

pub const deck_meters = 0.5
pub const basket_on_paper = vec2(pattern.mouth.x, F32(basket_row))

// `basket` is the middle of the basket's floor, and `turn` is the tilt's cosine and sine.
pub data Pose { basket: Vec2, turn: Vec2 }

pub fn Pose.new(height: F32, radians: F32) -> Pose {
  Pose { basket: vec2(0, -height - deck_meters), turn: direction(radians) }
}

pub fn Pose.to_world(self, point: Vec2) -> Vec2 {
  @basket + ((point - basket_on_paper) * cell_meters).rotate(@turn)
}

// The direction of the horizon, on the paper.
pub fn Pose.level(self) -> Vec2 { vec2(@turn.x, -@turn.y) }

pub fn Pose.to_paper(self, at: Vec2) -> Vec2 {
  basket_on_paper + (at - @basket).rotate(@level()) / cell_meters
}

test "a tilt to the right carries the crown to the right, and the way back undoes it" {
  (pose, crown) = (Pose(5, 0.2), vec2(28, 4))
  expect pose.to_world(crown).x > 4
  expect (pose.to_paper(pose.to_world(crown)) - crown).length() < 0.001
}
