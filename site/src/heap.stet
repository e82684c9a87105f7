// How cold cloth lies on the lake: low, spread to each side, and piled deepest far from its hem.
import shading { Vec2, exp, vec2 }
import ./envelope { Envelope }
import ./grid { cell_count, cell_meters, center_of, columns }
import ./pattern

const deepest_meters = 3

// The hem's bed is under the water, so that it presses on the surface.
const hem_meters = 1

// Cloth lies this share as far from the raft as it was drawn from the mouth.
const sprawl = 0.84

// The place in the near world that each cell's cloth settles toward, once it has fallen that far.
pub fn beds_of(bag: Envelope) -> List<Vec2> {
  to_hem = cells_to_hem(bag)
  List.filled_by(cell_count, cell => {
    offset = center_of(cell) - pattern.mouth
    side = offset.x / (offset.x.abs() + 3)
    vec2(
      side * offset.length() * cell_meters * sprawl,
      (hem_meters + deepest_meters) * exp(-to_hem[cell] / 5.5) - deepest_meters,
    )
  })
}

fn cells_to_hem(bag: Envelope) -> List<F32> {
  cells = grid.cells_where(cell => bag.is_attached[cell])
  var to_hem = List.filled(cell_count, F32(0))
  for cell in cells {
    to_hem[cell] = min(to_hem[cell - 1], to_hem[cell - columns]) + 1
  }

  for cell in reverse cells {
    to_hem[cell] = min(to_hem[cell], min(to_hem[cell + 1], to_hem[cell + columns]) + 1)
  }

  to_hem
}
