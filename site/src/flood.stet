// Finds all the cells that can be reached from one, without crossing a closed cell.
import ./grid { Cell, Side, are_neighbors, cell_count }

pub data Step { from: Cell, to: Cell }

// `steps` says how each cell but the first was reached, with the nearest first.
pub data Flood { is_reached: List<Bool>, steps: List<Step> }

// A pocket is any set of cells. It's sealed if no open cell outside it touches it.
pub spec fn is_sealed(pocket: Set<Int>, is_open: [Bool]) -> Bool {
  every a: Cell {
    every b: Cell {
      if are_neighbors(a, b) and is_open[a] and pocket.has(b) { pocket.has(a) }
    }
  }
}

// Whether these are just the cells that an open way leads to from `start`, with none left out.
pub spec fn is_all_within_reach(is_reached: [Bool], start: Cell, is_open: [Bool]) -> Bool {
  is_reached[start] and keeps_out_of_pockets(is_reached, start, is_open) and every cell: Cell {
    if is_reached[cell] { is_open[cell] and has_spread(cell, is_reached, is_open) }
  }
}

// Whether each step goes next door, from one of these cells to another.
pub spec fn stay_within(steps: [Step], is_reached: [Bool]) -> Bool {
  every step in steps {
    is_reached[step.from] and is_reached[step.to] and are_neighbors(step.from, step.to)
  }
}

pub fn flood(start: Cell, is_open: [Bool]) -> Flood {
  require is_open.size == cell_count and is_open[start]
  claim result.is_reached.size == cell_count
  claim is_all_within_reach(result.is_reached, start, is_open)
  claim stay_within(result.steps, result.is_reached)

  var is_reached = List.filled(cell_count, false), steps = List<Step>()
  is_reached[start] = true
  var from = start, visited = 0
  loop {
    invariant is_reached[from] and stay_within(steps, is_reached)
    invariant is_reached[start] and 0 <= visited <= steps.size

    // The flood never gets into a pocket, and it leaves no open neighbor behind.
    invariant keeps_out_of_pockets(is_reached, start, is_open)
    invariant has_spread_but_for(from, steps, visited, is_reached, is_open)

    for side in Side.all {
      to = grid.beside(from, side) else continue
      if is_open[to] and not is_reached[to] {
        is_reached[to] = true
        steps.push(Step { from, to })
      }
    }

    if visited == steps.size { return Flood { is_reached, steps } }
    from = steps[visited].to
    visited += 1
  }
}

// The flood has spread from each cell that it has reached, but for `from` and those that still
// wait.
spec fn has_spread_but_for(
  from: Cell,
  steps: [Step],
  visited: Int,
  is_reached: [Bool],
  is_open: [Bool],
) -> Bool {
  every cell: Cell {
    is_waiting = any at in 0..steps.size { at >= visited and steps[at].to == cell }
    if is_reached[cell] {
      is_open[cell] and (cell == from or is_waiting or has_spread(cell, is_reached, is_open))
    }
  }
}

spec fn has_spread(cell: Cell, is_reached: [Bool], is_open: [Bool]) -> Bool {
  every other: Cell {
    if are_neighbors(cell, other) and is_open[other] { is_reached[other] }
  }
}

spec fn keeps_out_of_pockets(is_reached: [Bool], start: Cell, is_open: [Bool]) -> Bool {
  every pocket: Set<Int> {
    every cell in 0..cell_count {
      if is_reached[cell] and pocket.has(cell) and is_sealed(pocket, is_open) { pocket.has(start) }
    }
  }
}
