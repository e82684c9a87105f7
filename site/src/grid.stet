// The squared paper that every balloon is drawn on. Cells are numbered in rows from the top left.
import shading { Vec2, vec2 }

pub const columns = 56
pub const rows = 48
pub const cell_count = columns * rows
pub const cell_meters = 0.5

pub type Cell = Int where 0 <= it < cell_count
pub type Column = Int where 0 <= it < columns
pub type Row = Int where 0 <= it < rows

pub fn cell_at(column: Column, row: Row) -> Cell { row * columns + column }
pub fn column_of(cell: Cell) -> Column { cell % columns }
pub fn row_of(cell: Cell) -> Row { cell / columns }

// Points on the paper are measured in cells from its top left corner.
pub fn center_of(cell: Cell) -> Vec2 { vec2(F32(column_of(cell)) + 0.5, F32(row_of(cell)) + 0.5) }

pub fn cell_nearest(point: Vec2) -> Cell {
  cell_at(point.x.to_int_clamped(0, columns - 1), point.y.to_int_clamped(0, rows - 1))
}

expect cell_nearest(center_of(cell_at(7, 30))) == cell_at(7, 30)
expect cell_nearest(vec2(-5, 900)) == cell_at(0, rows - 1)
