// The inside of the press, seen in section as a grid of cells. The plunger comes in from the left,
// and dough leaves by the last column on the right. One cell is the unit of length everywhere.
import shading { Vec2, vec2 }

pub const columns = 128
pub const rows = 64
pub const cell_count = columns * rows
pub const size = vec2(F32(columns), F32(rows))

// The plunger sweeps this many columns, one at each stroke, and stops short of the die.
pub const stroke_count = 88

// Cells are numbered down each column in turn, so those that the plunger has swept come first.
pub type Cell = Int where 0 <= it < cell_count
pub type Column = Int where 0 <= it < columns
pub type Row = Int where 0 <= it < rows

pub fn cell_at(column: Column, row: Row) -> Cell {
  claim column_of(result) == column and row_of(result) == row

  column * rows + row
}

pub fn column_of(cell: Cell) -> Column { cell / rows }

pub fn row_of(cell: Cell) -> Row { cell % rows }

// Whether two cells share a side.
pub fn are_neighbors(a: Cell, b: Cell) -> Bool {
  // The foot of one column isn't beside the head of the next, though their numbers are.
  claim result == ((a - b).abs() == rows or ((a - b).abs() == 1 and max(a, b) % rows != 0))

  (column_of(a) - column_of(b)).abs() + (row_of(a) - row_of(b)).abs() == 1
}

pub fn center_of(cell: Cell) -> Vec2 { vec2(F32(column_of(cell)) + 0.5, F32(row_of(cell)) + 0.5) }

// The cell that a point is in, if it's inside the press.
pub fn cell_under(at: Vec2) -> Cell? {
  cell_at(try at.x.floor().to_int(0, columns - 1), try at.y.floor().to_int(0, rows - 1))
}

expect are_neighbors(cell_at(3, 9), cell_at(4, 9)) and are_neighbors(cell_at(3, 9), cell_at(3, 8))
expect not are_neighbors(cell_at(3, 63), cell_at(4, 0))
expect cell_under(center_of(cell_at(127, 5))) == cell_at(127, 5)
expect cell_under(vec2(-0.2, 5)) is none
