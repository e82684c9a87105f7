// The salute for a good hover, in the far camera's units. Its age alone says where each spark is.
import shading { Vec2, direction, exp, random, rgb, smoothstep, sqrt, vec2 }
import ./lights { Light }

const colors = [
  rgb(4, 2, 0.4), rgb(4, 0.5, 0.9), rgb(0.5, 2, 4), rgb(0.7, 4, 1.4), rgb(2.4, 0.9, 4),
]

const rockets = 6
const sparks = 70
const trail = 9
const climb_seconds = 0.9
const burst_seconds = 3

// Turning by this much each time spreads sparks evenly.
const golden_angle = 2.4

pub fn salute(round: Int, seconds: F32, sky_width: F32) -> List<Light> {
  var lit = List<Light>()
  for rocket in 0..rockets {
    seed = (round * rockets + rocket) * 2
    side = F32(rocket % 2) * 2 - 1
    top = vec2(side * (0.17 + random(seed) * 0.24) * sky_width, -13 - random(seed + 1) * 13)
    age = seconds - F32(rocket) * 0.5
    if 0 < age < climb_seconds { add_rocket(edit lit, top, age) }
    if 0 <= age - climb_seconds < burst_seconds {
      add_burst(edit lit, top, age - climb_seconds, seed)
    }
  }

  lit
}

fn add_rocket(edit lit: List<Light>, top: Vec2, age: F32) {
  for behind in 0..trail {
    to_go = 1 - max(age - F32(behind) * 0.008, 0) / climb_seconds
    lit.push(Light {
      at: vec2(top.x, top.y * (1 - to_go * to_go)),
      radius: 0.2,
      color: colors[0] / F32(behind + 1),
    })
  }
}

fn add_burst(edit lit: List<Light>, center: Vec2, age: F32, seed: Int) {
  color = colors[seed % colors.size] * smoothstep(burst_seconds, 0.6, age)
  for spark in 0..sparks {
    depth = F32(spark) / F32(sparks)
    heading = direction(F32(spark) * golden_angle) * sqrt(1 - depth * depth)
    for behind in 0..trail {
      time = max(age - F32(behind) * 0.04 * min(age + 0.2, 1.4), 0)
      at = center + heading * (6.5 * (1 - exp(-time * 1.8))) + vec2(0, time * time * 0.45)
      lit.push(Light { at, radius: 0.19, color: color / F32(behind + 1) })
    }
  }
}

test "a salute bursts above the shore, and then is over" {
  expect salute(1, 2, 80).size > 1000 and salute(1, 3.5, 80).all(light => light.at.y <= 0)
  expect salute(1, 7, 80).is_empty()
}
