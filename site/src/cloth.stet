// How the fabric hangs. It's a net with a knot in the middle of each cell. Warm air holds a knot
// where it was drawn, and a cold one falls until it hangs from other cloth or lies in a heap on the
// water. None of this moves the balloon.
import shading { Vec2, mix, sin, smoothstep, vec2 }
import ./controls { step_seconds }
import ./envelope { Envelope }
import ./grid { Cell, cell_count, center_of, columns }
import ./heap
import ./interior { Interior }
import ./pattern
import ./pose { Pose }
import ./weave { Weave }

// `firmness` runs from 0 (limp) to 1 (taut).
pub data Knot { at: Vec2, velocity: Vec2 = Vec2.zero(), firmness: F32 = 1 }

// A panel is the square between four knots, and is named by its top left one.
pub type Cloth {
  pub readonly knots: List<Knot>,
  pub readonly panels: List<Cell>,
  pub readonly tied: List<Cell>,
  beds: List<Vec2>,
} where knots.size == cell_count and beds.size == cell_count

const weight = 15
const weave_stiffness = 520
const air_stiffness = 90
const damping = 0.965

pub fn corners_of(panel: Cell) -> [Cell; 4] {
  [panel, panel + 1, panel + columns, panel + columns + 1]
}

pub fn Cloth.new(bag: Envelope) -> Cloth {
  panels = grid.cells_where(cell => {
    cell + columns + 1 < cell_count and corners_of(cell).any(corner => bag.is_attached[corner])
  })

  var is_tied = List.filled(cell_count, false)
  for panel in panels {
    for corner in corners_of(panel) { is_tied[corner] = true }
  }

  knots = List.filled_by(cell_count, cell => Knot { at: center_of(cell) })
  Cloth { knots, panels, tied: grid.cells_where(cell => is_tied[cell]), beds: heap.beds_of(bag) }
}

// Follows a change of shape. New cloth starts out taut, and the rest hangs as it did.
pub fn Cloth.resew(edit self, bag: Envelope, pose: Pose) {
  var sewn = Cloth(bag)
  for cell in sewn.tied { sewn.knots[cell].float(pose) }
  for cell in @tied { sewn.knots[cell] = @knots[cell] }
  self = sewn
}

pub fn Cloth.step(edit self, inside: Interior, pose: Pose, time: F32) {
  level = pose.level()
  for panel in copy @panels {
    @inflate(panel, inside)
    @keep_shape(panel, level)
  }

  for cell in @tied {
    edit knot = @knots[cell]
    drawn = center_of(cell)
    fall = knot.fall(drawn, @beds[cell] - pose.to_world(knot.at), time).rotate(level)
    pull = fall * (weight * (1 - knot.firmness))
      + (drawn - knot.at) * (air_stiffness * knot.firmness.powi(3))
    knot.velocity = (knot.velocity + pull * F32(step_seconds)) * damping
    knot.at = if pattern.is_collar(cell) {
      drawn
    } else {
      knot.at + knot.velocity * F32(step_seconds)
    }

    knot.float(pose)
  }
}

// The pull on a limp knot in the near world, as a share of its weight. In the air it flutters and
// falls a little outward. Near its bed in the heap, it settles there.
fn Knot.fall(self, drawn: Vec2, to_bed: Vec2, time: F32) -> Vec2 {
  flutter = sin(time * 1.3 + drawn.y * 0.25) * 0.2
  outward = (drawn.x - pattern.mouth.x) * 0.012 + (drawn.x - @at.x) * 0.03
  vec2(flutter + outward, 1).mix(to_bed * vec2(0.3, 5), smoothstep(2, 0.7, to_bed.y))
}

// The lake stops a knot that reaches it, and holds it up, but lets it slide.
fn Knot.float(edit self, pose: Pose) {
  place = pose.to_world(@at)
  if place.y <= 0 { return }
  @at = pose.to_paper(vec2(place.x, 0))
  @velocity = pose.level() * @velocity.dot(pose.level())
}

fn Cloth.inflate(edit self, panel: Cell, inside: Interior) {
  var warmth = 0.0
  for corner in corners_of(panel) { warmth = max(warmth, inside.air.warmth(corner)) }
  wanted = smoothstep(0.015, 0.1, F32(warmth))
  for corner in corners_of(panel) {
    @knots[corner].firmness = mix(@knots[corner].firmness, wanted, 0.012)
  }
}

// Springs pull a panel's corners toward the shape that its weave would relax to.
fn Cloth.keep_shape(edit self, panel: Cell, level: Vec2) {
  (top_left, top_right) = (@knots[panel].at, @knots[panel + 1].at)
  (bottom_left, bottom_right) = (@knots[panel + columns].at, @knots[panel + columns + 1].at)
  firmness = corners_of(panel).sum(corner => @knots[corner].firmness) / 4
  center = (top_left + top_right + bottom_left + bottom_right) / 4
  across = (top_right + bottom_right - top_left - bottom_left) / 2
  down = (bottom_left + bottom_right - top_left - top_right) / 2
  wanted = Weave { across, down }.relaxed(firmness, level)
  grip = weave_stiffness * F32(step_seconds)
  middle = center_of(panel) + 0.5
  for corner in corners_of(panel) {
    edit knot = @knots[corner]
    arm = center_of(corner) - middle
    knot.velocity += (center + wanted.across * arm.x + wanted.down * arm.y - knot.at) * grip
  }
}

// Where a point of the paper has been carried to.
pub fn Cloth.place_of(self, point: Vec2) -> Vec2 {
  cell = grid.cell_nearest(point)
  point + @knots[cell].at - center_of(cell)
}

// Warm air holds up a panel that's any firmer.
fn Cloth.is_limp(self, panel: Cell) -> Bool { @knots[panel].firmness < 0.5 }

// The order to draw the panels in. Limp cloth comes in front of what it was drawn above.
pub fn Cloth.back_to_front(self) -> List<Cell> {
  // Every panel is drawn, and taut cloth never hides limp cloth, wherever that has fallen.
  claim every panel in @panels { result.has(panel) }
  claim every front in 0..result.size {
    every back in 0..front { @is_limp(result[front]) or not @is_limp(result[back]) }
  }

  upward = @panels.reversed()
  upward.filter(panel => not @is_limp(panel)) + upward.filter(panel => @is_limp(panel))
}
