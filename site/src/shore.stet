// The far shore: firs, and the festival's tents and strings of lamps.
import shading {
  Rgb, Rgba, Vec2, abs, black, exp, floor, fract, noise, rgb, sin, smoothstep, step, transparent,
  vec2,
}
import ./figures { coverage, hash, over }
import ./stage { Stage }

const shadow = rgb(0.002, 0.003, 0.008)
const lamplight = rgb(1, 0.5, 0.16)

// The color is premultiplied.
pub fn color_at(at: Vec2, stage: Stage) -> Rgba {
  if at.y < -5 { return transparent }
  trees = coverage(min(min(to_fir(at, 0.9), to_fir(at, 1.37)), -at.y - 0.5), stage.far_pixel)
  haze = lamplight * exp(-abs(at.y + 0.5) * 1.5) * 0.035
  with_tents(over(transparent, shadow, trees), at, stage) + (lamps(at, stage) + haze).with_alpha(0)
}

fn to_fir(at: Vec2, spacing: F32) -> F32 {
  tree = floor(at.x / spacing)
  height = 0.8 + (0.5 + hash(vec2(tree, spacing))) * noise(vec2(tree * spacing * 0.12, 1)) * 2.4
  half_width = (height + at.y) / height * spacing * (0.4 + fract(at.y * 3) * 0.16)
  abs(at.x - (tree + 0.5) * spacing) - half_width
}

fn with_tents(behind: Rgba, at: Vec2, stage: Stage) -> Rgba {
  pitch = floor(at.x / 4.3)
  luck = hash(vec2(pitch, 7))
  (x, up) = (at.x - (pitch + 0.3 + luck * 0.4) * 4.3, -at.y - 0.12)
  roof = 0.55 + exp(-abs(x) * 2) * 0.75
  tent = coverage(max(max(abs(x) - 0.9, up - roof), -up), stage.far_pixel) * step(0.4, luck)
  stripe = smoothstep(-0.4, 0.4, sin(x * 14 / max(min(1.45 - up, 0.8), 0.1)))
  canvas = lamplight.mix(rgb(0.8, 0.1, fract(luck * 9) * 0.4), stripe)
  over(behind, canvas * (0.16 + step(up, 0.58) * 0.35), tent)
}

fn lamps(at: Vec2, stage: Stage) -> Rgb {
  bulb = floor(at.x / 0.55)
  x = (bulb + 0.5) * 0.55
  if noise(vec2(x * 0.15, 4)) < 0.35 { return black }
  luck = hash(vec2(bulb, 2))
  place = vec2(x, -1.15 + abs(sin(x * 0.73)) * 0.5)
  glow = smoothstep(max(0.1, stage.far_pixel), 0, (at - place).length())
  lamplight.mix(rgb(0.3, 0.7, 1), step(0.85, luck)) * glow
    * (2.4 + sin(stage.time * 1.5 + luck * 40))
}
