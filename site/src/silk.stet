// Draws the envelope, lit by the moon from outside, and by the flame and the warm air from inside.
import gpu
import graphics { RenderPass }
import shading { Rgb, Rgba, Vec2, abs, floor, mix, noise, rgb, saturate, smoothstep, sqrt, vec2 }
import ./grid { cell_count, cell_nearest, center_of, paper_size }
import ./pattern { mouth }
import ./tailor { Fabric }
import ./world { World }

data Thread { point: Vec2, firmness: F32 }

// `cords` is 1 for each of the left and right cords that's pulled.
data Lighting { flame: F32, cords: Vec2, time: F32 }

pub fn draw(edit pass: RenderPass, festival: World, fabric: Fabric, time: F32) {
  craft = festival.craft
  hanging = festival.cloth
  (pose, flatness) = (festival.pose(), festival.close_up)
  knots = gpu.Buffer.of(hanging.knots)
  panels = gpu.Buffer.of(hanging.back_to_front().map(center_of))
  warmths = gpu.Buffer.of(List.filled_by(cell_count, cell => F32(craft.inside.air.warmth(cell))))
  cords =
    vec2(if craft.hands.pulls_left { 1 } else { 0 }, if craft.hands.pulls_right { 1 } else { 0 })
  lighting = Lighting {
    flame: F32(craft.flame) * (0.9 + noise(vec2(time * 14, 0)) * 0.2),
    cords,
    time,
  }

  camera = pass.camera
  pass.draw(
    :triangle_strip,
    4,
    hanging.panels.size,
    :alpha,
    (corner, panel) => {
      point = panels.items()[panel] + vec2(F32(corner % 2), F32(corner / 2))
      knot = knots.items()[cell_nearest(point)]
      (
        camera.project(pose.to_world(knot.at.mix(point, flatness))),
        Thread { point, firmness: knot.firmness },
      )
    },
    (_, thread, _) => color_of(thread, fabric, warmth_at(warmths, thread.point, time), lighting),
  )
}

// The shimmer hides the grid.
fn warmth_at(warmths: gpu.Buffer<F32>, point: Vec2, time: F32) -> F32 {
  rising = point * 0.6 + vec2(0, time * 1.5)
  at = point - 0.5 + (vec2(noise(rising), noise(rising + 31)) - 0.5) * 0.7
  share = at - at.map(floor)
  top = mix(
    warmths.items()[cell_nearest(at)],
    warmths.items()[cell_nearest(at + vec2(1, 0))],
    share.x,
  )
  bottom = mix(
    warmths.items()[cell_nearest(at + vec2(0, 1))],
    warmths.items()[cell_nearest(at + 1)],
    share.x,
  )
  max(mix(top, bottom, share.y), 0)
}

fn color_of(thread: Thread, fabric: Fabric, warmth: F32, lighting: Lighting) -> Rgba {
  point = thread.point
  (skin, form) = (fabric.skin.sample(point / paper_size), fabric.form.sample(point / paper_size))
  crease = abs(noise(vec2(point.x * 0.8 + noise(point * 0.3) * 2, point.y * 0.22)) - 0.5)
  folds = mix(0.55 + smoothstep(0, 0.3, crease) * 0.6, 1, thread.firmness)
  light =
    moonlight(form) + firelight(point, form) * lighting.flame * (0.25 + thread.firmness * 0.45)
  cloth = (skin.rgb() * light + (skin.rgb() + warmth * warmth * 0.7) * heat_glow(warmth)) * folds
  walled =
    cloth.mix(rgb(0.03, 0.012, 0.012) * (1 + lighting.flame * 2), smoothstep(0.42, 0.56, form.b))
  opening = if point.x < mouth.x { lighting.cords.x } else { lighting.cords.y }
  with_vent(walled, form.a, opening, warmth).with_alpha(skin.a)
}

// Warm air is shown glowing, from ember red to gold, so that the eye can follow it.
fn heat_glow(warmth: F32) -> Rgb {
  heat = 1.7 * (warmth * 3).tanh()
  rgb(1.1 * heat.powi(2), 0.2 * heat.powi(2) + 0.25 * heat.powi(3), 0.2 * heat.powi(3))
}

pub fn moonlight(form: Rgba) -> Rgb {
  rgb(0.045, 0.05, 0.11) * (0.8 + saturate(form.rg().dot(vec2(0.7, -0.7))) * 1.8)
}

pub fn firelight(point: Vec2, form: Rgba) -> Rgb {
  facing = sqrt(saturate(1 - form.rg().length_squared()))
  reach = (point - mouth + vec2(0, 9)).length_squared() / 330
  rgb(3.2, 1.7, 0.85) * ((0.15 + facing * 0.85) / (1 + reach))
}

// A vent is a dark ring round a flap, and shows the bare heat when it's open.
fn with_vent(cloth: Rgb, vent: F32, opening: F32, warmth: F32) -> Rgb {
  flap = (cloth * 0.7).mix(heat_glow(warmth) * 4 + 0.4, opening)
  cloth.mix(cloth * 0.25, smoothstep(0.3, 0.4, vent)).mix(flap, smoothstep(0.5, 0.6, vent))
}
