// Solves for the pressure in each room that makes a wanted flow out of it.
//
// A balloon has one small mouth, so guessing and refining would take hundreds of rounds to settle.
// The equations are factored once for each shape instead, by Cholesky's method, and then every
// step's answer is exact. Rooms are numbered in rows, which keeps the factor in a narrow band.
import ./envelope { Envelope }
import ./grid { Side, cell_count }
import ./pattern { is_mouth }

// One room's row of the factor. `weights` are for the rooms from `first` up to the one before it.
data Row { first: u16, weights: List<F64>, diagonal: F64 }

pub type Solver { rows: List<Row> }

pub fn Solver.new(bag: Envelope) -> Solver {
  var numbers = List.filled(cell_count, 0), rows = List<Row>()
  for number, cell in bag.rooms {
    numbers[cell] = number
    neighbors =
      Side.all.filter_map(side => grid.beside(cell, side)).filter(other => bag.is_room[other])
    earlier = neighbors.filter(other => other < cell).map(other => numbers[other])
    first = earlier.min() else number
    var weights = List.filled(number - first, 0.0)
    for other in earlier { weights[other - first] = -1.0 }

    ways_out = neighbors.size + (if is_mouth(cell) { 1 } else { 0 })
    rows.push(factored(Row { first: u16(first), weights, diagonal: F64(ways_out) }, rows))
  }

  Solver { rows }
}

fn factored(take row: Row, done: [Row]) -> Row {
  first = Int(row.first)
  for at in 0..row.weights.size {
    above = done[first + at]
    var weight = row.weights[at]
    for shared in max(first, Int(above.first))..first + at {
      weight -= row.weights[shared - first] * above.weights[shared - above.first]
    }

    weight /= above.diagonal
    row.weights[at] = weight
    row.diagonal -= weight * weight
  }

  row.diagonal = row.diagonal.sqrt()
  row
}

// Takes the flow that should leave each room, and gives each room's pressure. The flow along a
// passage is the drop in pressure, and the pressure below the mouth is zero.
pub fn Solver.solve(self, take values: List<F64>) -> List<F64> {
  for number, row in @rows {
    var value = values[number]
    for at, weight in row.weights { value -= weight * values[at + row.first] }
    values[number] = value / row.diagonal
  }

  for number, row in reverse @rows {
    value = values[number] / row.diagonal
    values[number] = value
    for at, weight in row.weights { values[at + row.first] -= weight * value }
  }

  values
}
