// The squared paper that every balloon is drawn on. Cells are numbered in rows from the top left.
import shading { Vec2, vec2 }

pub const columns = 56
pub const rows = 48
pub const cell_count = columns * rows
pub const cell_meters = 0.5
pub const paper_size = vec2(F32(columns), F32(rows))

pub type Cell = Int where 0 <= it < cell_count
pub type Column = Int where 0 <= it < columns
pub type Row = Int where 0 <= it < rows

pub fn cell_at(column: Column, row: Row) -> Cell { row * columns + column }
pub fn column_of(cell: Cell) -> Column { cell % columns }
pub fn row_of(cell: Cell) -> Row { cell / columns }

// The cell at the same place in the other half of the paper.
pub fn twin_of(cell: Cell) -> Cell {
  claim row_of(result) == row_of(cell) and column_of(result) + column_of(cell) == 55

  cell_at(columns - 1 - column_of(cell), row_of(cell))
}

pub fn is_on_left(cell: Cell) -> Bool { column_of(cell) < columns / 2 }

// Where a cell lands when the paper is folded onto its left half.
pub fn folded(cell: Cell) -> Cell {
  if column_of(cell) < 28 { cell } else { twin_of(cell) }
}

pub fn cells_where(is_wanted: fn(Cell) -> Bool) -> List<Cell> {
  List.filled_by(cell_count, cell => Cell(cell)).filter(cell => is_wanted(cell))
}

// Points on the paper are measured in cells from its top left corner.
pub fn center_of(cell: Cell) -> Vec2 { vec2(F32(column_of(cell)) + 0.5, F32(row_of(cell)) + 0.5) }

pub fn cell_nearest(point: Vec2) -> Cell {
  cell_at(point.x.to_int_clamped(0, columns - 1), point.y.to_int_clamped(0, rows - 1))
}

expect cell_nearest(center_of(cell_at(7, 30))) == cell_at(7, 30)
expect cell_nearest(vec2(-5, 900)) == cell_at(0, rows - 1)

pub type Side = left | right | up | down

// The cell next door, unless that's off the paper.
pub fn beside(cell: Cell, side: Side) -> Cell? {
  claim if result is some(other) { are_neighbors(cell, other) }

  match side {
    :left => if column_of(cell) > 0 { cell - 1 } else { none }
    :right => if column_of(cell) < columns - 1 { cell + 1 } else { none }
    :up => Cell.of(cell - columns)
    :down => Cell.of(cell + columns)
  }
}

// Cells that only meet at a corner aren't neighbors.
pub spec fn are_neighbors(a: Cell, b: Cell) -> Bool {
  (column_of(a) - column_of(b)).abs() + (row_of(a) - row_of(b)).abs() == 1
}

expect beside(cell_at(0, 5), :left) is none and beside(cell_at(0, 5), :up) == cell_at(0, 4)
