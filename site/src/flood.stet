// Finds all the cells that can be reached from one, without crossing a closed cell.
import ./grid { Cell, Side, are_neighbors, cell_count }

pub data Step { from: Cell, to: Cell }

// `steps` says how each cell but the first was reached, with the nearest first.
pub data Flood { is_reached: List<Bool>, steps: List<Step> }

// A pocket is any set of cells. It's sealed if no open cell outside it touches it.
pub spec fn is_sealed(pocket: Set<Int>, is_open: [Bool]) -> Bool {
  every a: Cell {
    every b: Cell {
      if are_neighbors(a, b) and is_open[a] and pocket.has(b) { pocket.has(a) }
    }
  }
}

pub fn flood(start: Cell, is_open: [Bool]) -> Flood {
  require is_open.size == cell_count and is_open[start]
  claim result.is_reached.size == cell_count
  claim every cell in 0..cell_count {
    if result.is_reached[cell] { is_open[cell] }
  }

  claim keeps_out_of_pockets(result.is_reached, start, is_open)

  var is_reached = List.filled(cell_count, false), steps = List<Step>()
  is_reached[start] = true
  var from = start, visited = 0
  loop {
    invariant is_reached[from] and every step in steps { is_reached[step.to] }
    invariant keeps_out_of_pockets(is_reached, start, is_open)

    for side in Side.all {
      invariant is_reached[from] and every step in steps { is_reached[step.to] }
      invariant keeps_out_of_pockets(is_reached, start, is_open)

      to = grid.beside(from, side) else continue
      if is_open[to] and not is_reached[to] {
        is_reached[to] = true
        steps.push(Step { from, to })
      }
    }

    if visited == steps.size { return Flood { is_reached, steps } }
    from = steps[visited].to
    visited += 1
  }
}

pub spec fn keeps_out_of_pockets(is_reached: [Bool], start: Cell, is_open: [Bool]) -> Bool {
  every pocket: Set<Int> {
    every cell in 0..cell_count {
      if is_reached[cell] and pocket.has(cell) and is_sealed(pocket, is_open) { pocket.has(start) }
    }
  }
}
