// The shape that one panel of cloth pulls itself toward. A taut panel wants to be square. A limp
// one only resists stretching, so it can crumple or turn over, and can't bear any weight from
// above.
import shading { Vec2, mix, smoothstep, vec2 }

// Limp cloth shrivels to this share of its size.
const shriveled = 0.88

// Below this breadth a panel gently spreads, so that a hanging lobe doesn't thin to a thread.
const least_breadth = 0.8
const spreading = 0.3

// Where a panel's two edges point, in cells.
pub data Weave { across: Vec2, down: Vec2 }

// `level` is the direction of the horizon. Spreading is only along that, so it holds nothing up.
pub fn Weave.relaxed(self, firmness: F32, level: Vec2) -> Weave {
  // Any panel is the sum of a square that's turned and one that's flipped over. The sum of their
  // sizes is its length, and the difference is its width, which is negative if its back is showing.
  turn = vec2(@across.x + @down.y, @across.y - @down.x) / 2
  flip = vec2(@across.x - @down.y, @across.y + @down.x) / 2
  (turn_size, flip_size) = (turn.length(), flip.length())
  (full_size, stiffness) = (mix(shriveled, 1, firmness), smoothstep(0, 0.7, firmness))
  length = mix(min(turn_size + flip_size, full_size), full_size, stiffness)
  width = mix((turn_size - flip_size).clamp(-full_size, full_size), full_size, stiffness)
  turned = turn * ((length + width) / 2 / max(turn_size, 0.0001))
  flipped = flip * ((length - width) / 2 / max(flip_size, 0.0001))

  breadth = vec2(@across.dot(level), @down.dot(level))
  growth = max(least_breadth / (breadth.length() + 0.05) - 1, 0) * spreading
  Weave {
    across: turned + flipped + level * (breadth.x * growth),
    down: vec2(flipped.y - turned.y, turned.x - flipped.x) + level * (breadth.y * growth),
  }
}

test "a panel that's squashed or folded over springs back only if it's taut, but neither stretches" {
  (height, limp_height) = each((0.1, 0.1), (-0.5, -0.5), (2.0, shriveled), (-2.0, -shriveled))
  panel = Weave { across: vec2(shriveled, 0), down: vec2(0, F32(height)) }
  expect (panel.relaxed(0, vec2(1, 0)).down - vec2(0, F32(limp_height))).length() < 0.001
  taut = panel.relaxed(1, vec2(1, 0))
  expect (taut.across.x * taut.down.y - 1).abs() < 0.001
}
