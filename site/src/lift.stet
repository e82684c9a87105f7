// What the air in a balloon does to it. This reads the weight of each cell, and nothing else.
import ./air { Air, cold_weight }
import ./grid { Cell, cell_count, column_of, row_of }

// The balloon swings about its basket, whose floor is this far down the paper.
pub const basket_row = 54

// `total` is in milligrams. The moments weigh each cell's lift by how far it is to the right of the
// basket and above it, in half cells.
pub data Lift { total: Int = 0, moment_across: Int = 0, moment_up: Int = 0 }

fn arm_across(cell: Cell) -> Int { 2 * column_of(cell) + 1 - grid.columns }
fn arm_up(cell: Cell) -> Int { 2 * (basket_row - row_of(cell)) - 1 }

// Mirror images have opposite arms, and all of the paper is above the basket.
claim every cell: Cell {
  arm_across(grid.cell_at(grid.columns - 1 - column_of(cell), row_of(cell))) == -arm_across(cell)
}

claim every cell: Cell { arm_up(cell) > 0 }

// Archimedes' rule: a cell lifts by the weight of night air that it displaces, less its own.
spec fn buoyancy(inside: Air, cell: Int) -> Int {
  if 0 <= cell < cell_count and inside.is_inside[cell] {
    cold_weight - inside.weights[cell]
  } else {
    0
  }
}

spec fn total_up_to(inside: Air, end: Int) -> Int {
  range_list(0, end).sum(cell => buoyancy(inside, cell))
}

spec fn across_up_to(inside: Air, end: Int) -> Int {
  range_list(0, end).sum(cell => buoyancy(inside, cell) * (2 * (cell % 56) - 55))
}

spec fn upward_up_to(inside: Air, end: Int) -> Int {
  range_list(0, end).sum(cell => buoyancy(inside, cell) * (107 - 2 * (cell / 56)))
}

spec fn is_all_cold(inside: Air) -> Bool {
  every cell in 0..cell_count {
    if inside.is_inside[cell] { inside.weights[cell] == cold_weight }
  }
}

pub fn lift_of(inside: Air) -> Lift {
  claim result.total == total_up_to(inside, cell_count)
  claim result.moment_across == across_up_to(inside, cell_count)
  claim result.moment_up == upward_up_to(inside, cell_count)

  // However large or lopsided it is, a balloon of cold air neither lifts nor turns.
  claim if is_all_cold(inside) { result == Lift {} }

  var sum = Lift {}
  for cell in 0..cell_count {
    invariant sum.total == total_up_to(inside, cell)
    invariant sum.moment_across == across_up_to(inside, cell)
    invariant sum.moment_up == upward_up_to(inside, cell)
    invariant if is_all_cold(inside) { sum == Lift {} }

    lightness = inside.lightness(cell)
    sum.total += lightness
    sum.moment_across += lightness * arm_across(cell)
    sum.moment_up += lightness * arm_up(cell)
  }

  sum
}
