// Where the camera is. The near world is in meters, with y running down from the water under the
// raft. The far shore has a camera of its own, with y running down from the horizon.
import shading { Camera2d, Vec2, vec2 }

// The far shore's waterline shows this far above the raft's.
const horizon_meters = 4.5

// `top` and `bottom` are the part of the near world that has to be in the picture.
pub data Framing { top: F32, bottom: F32 }
pub Framing is vector

// It takes in the whole balloon, and most of its reflection.
pub fn Framing.of_flight(height: F32) -> Framing {
  Framing { top: -height - 28.5, bottom: 9 + height * 0.3 }
}

// It leaves room under the mouth for the toolbar.
pub fn Framing.of_paper(height: F32) -> Framing {
  Framing { top: -height - 27.5, bottom: 2.5 - height }
}

// `pixel` and `far_pixel` are the size of one pixel, in each camera's units.
pub data Stage { near: Camera2d, far: Camera2d, pixel: F32, far_pixel: F32, time: F32 }

const narrowest_meters = 30

pub fn Stage.new(framing: Framing, pixels: Vec2, time: F32) -> Stage {
  shape = vec2(pixels.x / pixels.y, 1)
  height = max(framing.bottom - framing.top, narrowest_meters / shape.x)
  center = vec2(0, (framing.top + framing.bottom) / 2)
  near = Camera2d { top_left: center - shape * height / 2, size: shape * height }

  // Distant things shrink less as the camera draws back.
  far_size = shape * (36 + height * 0.28)
  horizon = (-horizon_meters - near.top_left.y) / height
  far = Camera2d { top_left: far_size * vec2(-0.5, -horizon), size: far_size }
  Stage { near, far, pixel: height / pixels.y, far_pixel: far_size.y / pixels.y, time }
}

// A uv runs from (0, 0) to (1, 1) across the picture.
pub fn Stage.near_at(self, uv: Vec2) -> Vec2 { @near.top_left + @near.size * uv }
pub fn Stage.far_at(self, uv: Vec2) -> Vec2 { @far.top_left + @far.size * uv }
pub fn Stage.uv_of_near(self, at: Vec2) -> Vec2 { (at - @near.top_left) / @near.size }
pub fn Stage.uv_of_far(self, at: Vec2) -> Vec2 { (at - @far.top_left) / @far.size }

test "a narrow window still shows the whole width of the paper" {
  stage = Stage(Framing.of_flight(0), vec2(390, 800), 0)
  expect stage.near_at(vec2(0, 0)).x <= -14 and stage.near_at(vec2(1, 0)).x >= 14
}
