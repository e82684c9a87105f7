// The festival's other balloons, over the far shore. They're scenery, and have no air of their own.
import gpu
import graphics { RenderPass }
import shading { Quad, Rgba, Vec2, abs, exp, noise, rgb, sin, smoothstep, transparent, vec2 }
import ./figures { coverage, over, to_box, to_segment }
import ./grid { paper_size }
import ./pose { basket_on_paper }
import ./shapes { Shape }
import ./silk
import ./stage { Stage }
import ./tailor { Fabric }

// `across` runs from -1 to 1 over the picture, and the rest are in the far camera's units.
pub data Pitch { shape: Shape? = none, across: F32, altitude: F32, size: F32 }

const pitches = [
  Pitch { shape: :teardrop, across: -0.9, altitude: 9, size: 3.2 },
  Pitch { shape: :whale, across: -0.68, altitude: 13, size: 8.5 },
  Pitch { shape: :heart, across: -0.74, altitude: 1.2, size: 6 },
  Pitch { shape: :teardrop, across: -0.47, altitude: 1.5, size: 7 },
  Pitch { shape: :heart, across: -0.42, altitude: 21, size: 2.4 },
  Pitch { shape: :octopus, across: 0.55, altitude: 10.5, size: 7.5 },
  Pitch { shape: :teardrop, across: 0.46, altitude: 1.2, size: 4.2 },
  Pitch { shape: :fox, across: 0.78, altitude: 1.6, size: 8.5 },
]

// These are for the latest kept, and are near enough to the middle to show on a phone.
pub const kept_pitches = [
  Pitch { across: 0.28, altitude: 1.4, size: 6 },
  Pitch { across: -0.28, altitude: 1.3, size: 5.5 },
  Pitch { across: -0.4, altitude: 11, size: 5 },
]

data Guest { quad: Quad, flame: F32 }

// Draws those of one shape. They all burn together when `cheer` is 1.
pub fn draw(edit pass: RenderPass, shape: Shape, fabric: Fabric, cheer: F32, stage: Stage) {
  guests = pitches.filter(pitch => pitch.shape == shape).map(pitch => guest_at(pitch, cheer, stage))
  if not guests.is_empty() { draw_all(edit pass, guests, fabric) }
}

// A kept balloon's flame is never quite out, so that its colors always show.
pub fn draw_kept(edit pass: RenderPass, pitch: Pitch, fabric: Fabric, cheer: F32, stage: Stage) {
  draw_all(edit pass, [guest_at(pitch, max(cheer, 0.6), stage)], fabric)
}

fn draw_all(edit pass: RenderPass, guests: [Guest], fabric: Fabric) {
  pass.draw_quads(
    gpu.Buffer.of(guests),
    :premultiplied,
    guest => guest.quad,
    (pixel, guest) => color_at(pixel.uv * paper_size.x, fabric, guest.flame),
  )
}

fn guest_at(pitch: Pitch, cheer: F32, stage: Stage) -> Guest {
  (time, phase) = (stage.time, pitch.across * 53)
  center = vec2(
    pitch.across * max(stage.far.size.x / 2, 24) + sin(time * 0.07 + phase),
    -pitch.altitude * (1 + sin(time * 0.11 + phase) * 0.18) - pitch.size / 2,
  )
  Guest {
    quad: Quad.rectangle(center, vec2(pitch.size, pitch.size), sin(time * 0.4 + phase) * 0.03),
    flame: max(smoothstep(0.5, 0.58, noise(vec2(time * 0.5, phase))), cheer),
  }
}

fn color_at(point: Vec2, fabric: Fabric, flame: F32) -> Rgba {
  (skin, form) = (fabric.skin.sample(point / paper_size), fabric.form.sample(point / paper_size))
  haze = rgb(0.008, 0.008, 0.02)
  cloth =
    skin.rgb() * (silk.moonlight(form) * 0.5 + silk.firelight(point, form) * (0.06 + flame * 0.75))
  side = vec2(abs(point.x - basket_on_paper.x), basket_on_paper.y - point.y)
  basket =
    min(to_box(side - vec2(0, 1.5), vec2(1.6, 1.2)), to_segment(side, vec2(1.3, 2), vec2(2.6, 8)))
  fire = rgb(6, 2.8, 0.8) * flame * exp(-((side - vec2(0, 7)) * vec2(1.2, 0.5)).length_squared())
  behind = over(transparent, haze + rgb(0.15, 0.06, 0.02) * flame, coverage(basket, 0.6))
  over(behind, cloth + haze, skin.a) + fire.with_alpha(0)
}
