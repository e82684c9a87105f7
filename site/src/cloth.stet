// How the fabric hangs. It's a net with a knot in the middle of each cell. Warm air holds a knot
// where it was drawn, and a cold one sags under its own weight, as far as the water. None of this
// moves the balloon.
import shading { Vec2, mix, sin, smoothstep, vec2 }
import ./controls { step_seconds }
import ./envelope { Envelope }
import ./grid { Cell, cell_count, center_of, columns }
import ./interior { Interior }
import ./pattern
import ./pose { Pose }

// `firmness` runs from 0 (limp) to 1 (taut).
pub data Knot { at: Vec2, velocity: Vec2 = Vec2.zero(), firmness: F32 = 1 }

// A panel is the square between four knots, and is named by its top left one.
pub type Cloth {
  pub readonly knots: List<Knot>,
  pub readonly panels: List<Cell>,
  pub readonly tied: List<Cell>,
} where knots.size == cell_count

const weight = 15
const weave_stiffness = 520
const air_stiffness = 90
const damping = 0.965

pub fn corners_of(panel: Cell) -> [Cell; 4] {
  [panel, panel + 1, panel + columns, panel + columns + 1]
}

pub fn Cloth.new(bag: Envelope) -> Cloth {
  panels = grid.cells_where(cell => {
    cell + columns + 1 < cell_count and corners_of(cell).any(corner => bag.is_attached[corner])
  })

  var is_tied = List.filled(cell_count, false)
  for panel in panels {
    for corner in corners_of(panel) { is_tied[corner] = true }
  }

  knots = List.filled_by(cell_count, cell => Knot { at: center_of(cell) })
  Cloth { knots, panels, tied: grid.cells_where(cell => is_tied[cell]) }
}

// Follows a change of shape. New cloth starts out taut, and the rest hangs as it did.
pub fn Cloth.resew(edit self, bag: Envelope, pose: Pose) {
  var sewn = Cloth(bag)
  for cell in sewn.tied { sewn.knots[cell].float(pose) }
  for cell in @tied { sewn.knots[cell] = @knots[cell] }
  self = sewn
}

pub fn Cloth.step(edit self, inside: Interior, pose: Pose, time: F32) {
  for panel in copy @panels {
    @inflate(panel, inside)
    @keep_square(panel)
  }

  for cell in @tied {
    edit knot = @knots[cell]
    drawn = center_of(cell)
    flutter = sin(time * 1.3 + drawn.y * 0.25) * 0.2
    pull = vec2(flutter + (drawn.x - pattern.mouth.x) * 0.012, 1) * (weight * (1 - knot.firmness))
      + (drawn - knot.at) * (0.5 + air_stiffness * knot.firmness.powi(3))
    knot.velocity = (knot.velocity + pull * F32(step_seconds)) * damping
    knot.at = if pattern.is_collar(cell) {
      drawn
    } else {
      knot.at + knot.velocity * F32(step_seconds)
    }

    knot.float(pose)
  }
}

// The lake stops a knot that reaches it, and holds it up.
fn Knot.float(edit self, pose: Pose) {
  place = pose.to_world(@at)
  if place.y <= 0 { return }
  @at = pose.to_paper(vec2(place.x, 0))
  @velocity = Vec2.zero()
}

fn Cloth.inflate(edit self, panel: Cell, inside: Interior) {
  var warmth = 0.0
  for corner in corners_of(panel) { warmth = max(warmth, inside.air.warmth(corner)) }
  wanted = smoothstep(0.015, 0.1, F32(warmth))
  for corner in corners_of(panel) {
    @knots[corner].firmness = mix(@knots[corner].firmness, wanted, 0.012)
  }
}

// Springs pull a panel's corners toward the square that fits them best. A limp panel is smaller and
// softer, so that a cold ear shrivels and folds.
fn Cloth.keep_square(edit self, panel: Cell) {
  (top_left, top_right) = (@knots[panel].at, @knots[panel + 1].at)
  (bottom_left, bottom_right) = (@knots[panel + columns].at, @knots[panel + columns + 1].at)
  firmness = corners_of(panel).sum(corner => @knots[corner].firmness) / 4
  center = (top_left + top_right + bottom_left + bottom_right) / 4
  across = top_right + bottom_right - top_left - bottom_left
  down = bottom_left + bottom_right - top_left - top_right
  turn = vec2(across.x + down.y, across.y - down.x).normalize_or_zero() * mix(0.88, 1, firmness)
  grip = weave_stiffness * mix(0.4, 1, firmness) * F32(step_seconds)
  middle = center_of(panel) + 0.5
  for corner in corners_of(panel) {
    edit knot = @knots[corner]
    knot.velocity += (center + (center_of(corner) - middle).rotate(turn) - knot.at) * grip
  }
}

// Where a point of the paper has been carried to.
pub fn Cloth.place_of(self, point: Vec2) -> Vec2 {
  cell = grid.cell_nearest(point)
  point + @knots[cell].at - center_of(cell)
}

// Warm air holds up a panel that's any firmer.
fn Cloth.is_limp(self, panel: Cell) -> Bool { @knots[panel].firmness < 0.5 }

// The order to draw the panels in.
pub fn Cloth.back_to_front(self) -> List<Cell> {
  // Every panel is drawn, and taut cloth never hides limp cloth, wherever that has fallen.
  claim every panel in @panels { result.has(panel) }
  claim every front in 0..result.size {
    every back in 0..front { @is_limp(result[front]) or not @is_limp(result[back]) }
  }

  @panels
}
