// The lake, which mirrors the far shore about the horizon and the balloon about its raft.
import graphics { Texture }
import shading { Rgb, Vec2, noise, rgb, saturate, smoothstep, vec2 }
import ./stage { Stage }

// A true mirror would put a high balloon's reflection below the picture, so it's foreshortened.
pub const foreshortening = 0.36

const deep_water = rgb(0.001, 0.003, 0.008)
const water_tint = rgb(0.5, 0.56, 0.66)

// Lays the near picture over the far one, with water below the horizon.
pub fn scene_at(uv: Vec2, far: Texture, near: Texture, stage: Stage) -> Rgb {
  behind = if stage.far_at(uv).y > 0 {
    water_at(uv, far, near, stage)
  } else {
    far.sample(uv).rgb()
  }

  front = near.sample(uv)
  behind * (1 - saturate(front.a)) + front.rgb()
}

fn water_at(uv: Vec2, far: Texture, near: Texture, stage: Stage) -> Rgb {
  (far_at, near_at) = (stage.far_at(uv), stage.near_at(uv))
  slope = ripples(far_at, stage.time)
  wobble = slope * vec2(0.25 + far_at.y * 0.07, saturate(far_at.y * 0.7) * 1.1)
  shore = far.sample(stage.uv_of_far(vec2(far_at.x, -far_at.y * 1.3) + wobble)).rgb()

  sway = slope * vec2(1.3, 2) * saturate(0.15 + near_at.y * 0.2)
  balloon = near.sample(stage.uv_of_near(vec2(near_at.x, -near_at.y / foreshortening) + sway))
    * smoothstep(0, 0.05, near_at.y)
  mirrored = shore * (1 - saturate(balloon.a)) + balloon.rgb() * 0.55
  deep_water + mirrored * water_tint * (1 + slope.y * 0.55)
}

// The ripples crowd together toward the horizon.
fn ripples(at: Vec2, time: F32) -> Vec2 {
  place = vec2(at.x * 2.6, 260) / (at.y + 4)
  swell = noise(place + vec2(time * 0.15, time * 0.7))
  chop = noise(place * vec2(2.3, 2.9) + vec2(-time * 0.3, time * 1.1))
  vec2(chop - swell * 0.5 - 0.25, swell + chop * 0.6 - 0.8)
}
