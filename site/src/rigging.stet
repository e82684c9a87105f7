// Draws what's under the envelope: the flame, the ropes, the basket, its tether and the raft.
import gpu
import graphics { RenderPass }
import shading {
  Quad, Rgb, Rgba, Vec2, abs, exp, noise, rgb, saturate, sin, smoothstep, transparent, vec2,
}
import ./balloon { Balloon }
import ./figures { coverage, over, to_box, to_segment }
import ./pose { Pose, deck_meters }
import ./stage { Stage }

const firelight = rgb(1, 0.5, 0.18)
const night = rgb(0.05, 0.05, 0.08)

pub fn draw_mooring(edit pass: RenderPass, pose: Pose, stage: Stage) {
  raft = Quad.rectangle(vec2(0, -1.5), vec2(10, 3.4), 0)
  line = Quad.stroke(pose.basket, vec2(0, 0), 1)
  pass.draw_quads(
    gpu.Buffer.of([line]),
    :alpha,
    quad => quad,
    (pixel, _) => tether_at(pixel.position_2d(), pose, stage),
  )
  pass.draw_quads(
    gpu.Buffer.of([raft]),
    :premultiplied,
    quad => quad,
    (pixel, _) => raft_at(pixel.position_2d(), stage),
  )
}

// The basket's shaders measure in meters from the middle of its floor, with y running up.
pub fn draw_basket(edit pass: RenderPass, craft: Balloon, pose: Pose, stage: Stage) {
  (flame, lean) = (F32(craft.flame), F32(craft.hands.lean))
  down = vec2(0, 5).rotate(pose.turn)
  whole = Quad { center: pose.basket - down * 0.9, across: pose.turn * 3, down }
  pass.draw_quads(
    gpu.Buffer.of([whole]),
    :premultiplied,
    quad => quad,
    (pixel, _) => {
      at = vec2(pixel.uv.x * 6 - 3, 9.5 - pixel.uv.y * 10)
      basket_at(at, flame, stage.pixel) + flame_at(at, flame, lean, stage.time).with_alpha(0)
    },
  )
}

fn basket_at(at: Vec2, flame: F32, pixel: F32) -> Rgba {
  side = vec2(abs(at.x), at.y)
  light =
    night + firelight * (0.25 + flame * 1.6) / (1 + (at - vec2(0, 2.6)).length_squared() * 0.4)
  cables = min(
    to_segment(side, vec2(0.5, 2.4), vec2(1.4, 4.1)),
    to_segment(side, vec2(0.4, 2.4), vec2(0.6, 4.05)),
  )
  frame = min(
    to_segment(side, vec2(0.8, 1), vec2(0.5, 2.4)) - 0.04,
    to_box(at - vec2(0, 2.42), vec2(0.5, 0.08)),
  )
  crew = min(to_person(at - vec2(-0.3, 0.1)), to_person(at - vec2(0.38, -0.12)))
  arm = to_segment(at, vec2(-0.2, 1.5), vec2(0.02, 2.3)) - 0.05
  wicker =
    rgb(0.6, 0.36, 0.16) * (0.8 + sin(at.x * 22) * sin(at.y * 22) * 0.3 + smoothstep(0.9, 1, at.y))

  var color = over(transparent, light * 0.5, coverage(min(cables - 0.015, frame), pixel))
  color = over(color, light * 0.13, coverage(min(crew, arm), pixel))
  over(
    color,
    wicker * light,
    coverage(to_box(at - vec2(0, 0.55), vec2(0.76 + at.y * 0.1, 0.55)), pixel),
  )
}

fn to_person(at: Vec2) -> F32 {
  min((at - vec2(0, 1.72)).length() - 0.16, to_segment(at, vec2(0, 0.5), vec2(0, 1.33)) - 0.22)
}

// A small blue pilot light burns between blasts.
fn flame_at(at: Vec2, flame: F32, lean: F32, time: F32) -> Rgb {
  up = at.y - 2.5
  along = saturate(up / (0.5 + flame * 5.6))
  lick = noise(vec2(at.x * 3, up * 1.3 - time * 16)) - 0.5
  x = at.x - lean * up * up * 0.045 + lick * along * flame * 0.7
  half_width = (0.2 + flame * 1.5) * along.sqrt() * (1 - along) + 0.001
  core = smoothstep(1, 0, abs(x) / half_width) * smoothstep(0, 0.02, along * (1 - along))
  behind_cloth = 1 - smoothstep(3.9, 4.1, at.y) * 0.6
  rgb(0.3, 0.7, 4).mix(rgb(9, 4.2, 1.1), smoothstep(0.3, 0.9, up)) * core * behind_cloth
}

fn tether_at(at: Vec2, pose: Pose, stage: Stage) -> Rgba {
  along = at.y / pose.basket.y
  bow = along * (1 - along) * sin(stage.time * 0.6 + along * 3) * min(-pose.basket.y * 0.2, 2.4)
  rgb(0.2, 0.14, 0.11)
    .with_alpha(coverage(max(abs(at.x - bow) - 0.015, abs(along - 0.5) - 0.5), stage.pixel))
}

fn raft_at(at: Vec2, stage: Stage) -> Rgba {
  side = vec2(abs(at.x), -at.y)
  to_lamp = (side - vec2(3.3, 1.9)).length()
  deck = to_box(side - vec2(0, deck_meters / 2), vec2(3.6, deck_meters / 2))
  post = to_segment(side, vec2(3.3, 0.4), vec2(3.3, 1.8)) - 0.04
  planks = rgb(0.07, 0.035, 0.02) * (0.25 + side.y * 1.6) * (0.8 + abs(sin(at.x * 5)) * 0.4)
  lamp = firelight * (coverage(to_lamp - 0.17, stage.pixel) * 5 + exp(-to_lamp * 5) * 0.7)
  over(transparent, planks, coverage(min(deck, post), stage.pixel)) + lamp.with_alpha(0)
}
