// The night sky and the mountains, in the far camera's units.
import shading { Rgb, Vec2, abs, exp, floor, fract, noise, rgb, saturate, sin, smoothstep, vec2 }
import ./figures { coverage, hash }
import ./stage { Stage }

const zenith = rgb(0.003, 0.005, 0.022)
const dusk = rgb(0.024, 0.03, 0.095)
const afterglow = rgb(0.17, 0.055, 0.07)
const moonlight = rgb(0.8, 0.88, 1)

pub fn backdrop(at: Vec2, stage: Stage) -> Rgb {
  altitude = max(-at.y, 0)
  air = zenith.mix(dusk, exp(-altitude / 15))
    + afterglow * exp(-altitude / 6) * smoothstep(50, -45, at.x)
  cloud = clouds(at, stage.time)
  moon_at = vec2(stage.far.size.x * 0.23, -26)
  halo = moonlight * exp(-(at - moon_at).length() / 5)
  sky = air
    + (stars(at, stage) * smoothstep(3, 16, altitude) + moon(at - moon_at, stage))
      * (1 - cloud * 0.8)
    + halo * (0.03 + cloud * 0.16)
    + dusk * cloud * 0.22
  mountains(sky, at, stage)
}

fn clouds(at: Vec2, time: F32) -> F32 {
  place = vec2(at.x * 0.04 - time * 0.012, at.y * 0.2)
  smoothstep(0.5, 0.85, noise(place) * 0.65 + noise(place * 3.1) * 0.25 + noise(place * 8.3) * 0.1)
}

// Each square of the sky has one star, and most are too faint to see.
fn stars(at: Vec2, stage: Stage) -> Rgb {
  square = at.map(floor)
  luck = hash(square)
  star = square + vec2(fract(luck * 31), fract(luck * 173)) * 0.7 + 0.15
  twinkle = 0.75 + sin(stage.time * 2 + luck * 900) * 0.25
  spot = smoothstep(max(stage.far_pixel * 1.3, 0.07), 0, (at - star).length())
  moonlight.mix(rgb(1, 0.8, 0.6), fract(luck * 57)) * (spot * twinkle * luck.powi(12) * 1.3)
}

fn moon(offset: Vec2, stage: Stage) -> Rgb {
  disc = coverage(offset.length() - 1.4, stage.far_pixel)
  lit = smoothstep(1.25, 1.45, (offset - vec2(0.55, -0.3)).length())
  moonlight * disc * (lit * 1.8 + 0.015)
}

// Two ranges, of which the nearer is darker. Mist lies at the foot of each.
fn mountains(sky: Rgb, at: Vec2, stage: Stage) -> Rgb {
  if at.y < -14 { return sky }
  valley = 0.45 + saturate(abs(at.x) / 40) * 0.55
  mist = rgb(0.02, 0.018, 0.04) * exp(min(at.y, 0) / 2.5)
  sky
    .mix(
      rgb(0.012, 0.014, 0.042) + mist,
      coverage(-at.y - ridge(at.x * 0.07) * valley * 13, stage.far_pixel),
    )
    .mix(
      rgb(0.005, 0.007, 0.022) + mist * 0.7,
      coverage(-at.y - ridge(at.x * 0.05 + 40) * valley * 8, stage.far_pixel),
    )
}

fn ridge(x: F32) -> F32 {
  0.2 + noise(vec2(x, 3)) * 0.55 + noise(vec2(x * 3, 9)) * 0.19 + noise(vec2(x * 11, 5)) * 0.05
}
