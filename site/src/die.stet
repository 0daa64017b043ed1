// The die is the metal at the far end of the press: its nozzle, and any dividers.
import shading { Vec2, vec2 }
import ./grid { Cell, Row }

// Metal comes in square blocks of this many cells on a side.
pub const block_size = 2

// Metal can't be put any nearer to the plunger than this column, so the two never meet.
pub const first_column = 92

pub const block_columns = (grid.columns - first_column) / block_size
pub const block_rows = grid.rows / block_size
pub const block_count = block_columns * block_rows

// Blocks are numbered down each column in turn, as cells are.
pub type Block = Int where 0 <= it < block_count

pub type Die { pub readonly metal: List<Bool> } where metal.size == block_count

// A run of clear cells in the last column, from row `top` to the row before `bottom`.
pub data Opening { top: Int, bottom: Int }

// A die with metal in each block whose center passes the test.
pub fn Die.shaped(is_metal: fn(Vec2) -> Bool) -> Die {
  Die { metal: List.filled_by(block_count, block => is_metal(center_of(block))) }
}

pub fn center_of(block: Block) -> Vec2 {
  vec2(F32(block / block_rows) + 0.5, F32(block % block_rows) + 0.5) * F32(block_size)
    + vec2(F32(first_column), 0)
}

pub fn Die.is_metal(self, cell: Cell) -> Bool {
  column = grid.column_of(cell) - first_column
  column >= 0 and @metal[column / block_size * block_rows + grid.row_of(cell) / block_size]
}

pub fn Die.put(edit self, block: Block, is_metal: Bool) { @metal[block] = is_metal }

// The openings, from the top down. One may be listed though dough has no way to reach it.
pub fn Die.openings(self) -> List<Opening> {
  var openings = List<Opening>()
  for row in 0..grid.rows {
    if @is_metal(grid.cell_at(grid.columns - 1, row)) { continue }
    if openings.last()?.bottom == row {
      openings[openings.size - 1].bottom += 1
    } else {
      openings.push(Opening { top: row, bottom: row + 1 })
    }
  }

  openings
}

// The separate pieces of metal, each as its blocks. Blocks that touch at a corner are joined, since
// dough can't pass between them.
pub fn Die.solids(self) -> List<List<Block>> {
  var unseen = copy @metal, solids = List<List<Block>>()
  for first in 0..block_count {
    if not replace(edit unseen[first], false) { continue }
    var solid: List<Block> = [first], next = 0
    while next < solid.size {
      for block in blocks_around(solid[next]) {
        if replace(edit unseen[block], false) { solid.push(block) }
      }

      next += 1
    }

    solids.push(solid)
  }

  solids
}

fn blocks_around(block: Block) -> List<Block> {
  (column, row) = (block / block_rows, block % block_rows)
  var around = List<Block>()
  for x in max(column - 1, 0)..min(column + 2, block_columns) {
    for y in max(row - 1, 0)..min(row + 2, block_rows) { around.push(x * block_rows + y) }
  }

  around
}

pub fn Opening.has(self, row: Row) -> Bool { @top <= row < @bottom }

expect Die.shaped(_ => true).openings().is_empty()

expect Die.shaped(at => 10 < at.y < 60).openings()
  == [Opening { top: 0, bottom: 10 }, Opening { top: 60, bottom: 64 }]

expect Die.shaped(at => at.y < 4 or at.x - at.y == 80).solids().map(solid => solid.size) == [36, 18]
