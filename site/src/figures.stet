// Small formulas that the shaders share. A distance is negative inside its shape.
import shading { Rgb, Rgba, Vec2, fract, saturate, vec3 }

// How much of a pixel a shape covers, given the distance to its edge.
pub fn coverage(distance: F32, pixel: F32) -> F32 { saturate(0.5 - distance / pixel) }

pub fn to_segment(at: Vec2, from: Vec2, to: Vec2) -> F32 {
  span = to - from
  (
    at - from - span * saturate((at - from).dot(span) / max(span.length_squared(), 0.00001))
  ).length()
}

pub fn to_box(offset: Vec2, half_size: Vec2) -> F32 {
  beyond = offset.abs() - half_size
  max(beyond.x, beyond.y)
}

// A number from 0 to 1 that looks random.
pub fn hash(at: Vec2) -> F32 {
  p = (vec3(at.x, at.y, at.x) * 0.1031).map(fract)
  q = p + p.dot(vec3(p.y, p.z, p.x) + 33.33)
  fract((q.x + q.y) * q.z)
}

// Paints a color over one that's premultiplied.
pub fn over(below: Rgba, color: Rgb, alpha: F32) -> Rgba { below.mix(color.opaque(), alpha) }
