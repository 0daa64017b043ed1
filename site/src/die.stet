// The die is the metal at the far end of the press: its nozzle, and any dividers.
import json { Json }
import shading { Vec2, vec2 }
import ./grid { Cell, Row }

// Metal comes in square blocks of this many cells on a side.
pub const block_size = 2

// Metal can't be put any nearer to the plunger than this column, so the two never meet.
pub const first_column = 92

pub const block_columns = (grid.columns - first_column) / block_size
pub const block_rows = grid.rows / block_size
pub const block_count = block_columns * block_rows

// Blocks are numbered down each column in turn, as cells are.
pub type Block = Int where 0 <= it < block_count

pub type Die { pub readonly metal: List<Bool> } where metal.size == block_count
pub Die is Json

// A run of clear cells in the last column, from row `top` to the row before `bottom`.
pub data Opening { top: Int, bottom: Int }

// A die with metal in each block whose center passes the test.
pub fn Die.shaped(is_metal: fn(Vec2) -> Bool) -> Die {
  Die { metal: List.filled_by(block_count, block => is_metal(center_of(block))) }
}

pub fn center_of(block: Block) -> Vec2 {
  vec2(F32(block / block_rows) + 0.5, F32(block % block_rows) + 0.5) * F32(block_size)
    + vec2(F32(first_column), 0)
}

pub fn Die.is_metal(self, cell: Cell) -> Bool {
  claim result == any block: Block { @metal[block] and covers(block, cell) }

  column = grid.column_of(cell) - first_column
  column >= 0 and @metal[column / block_size * block_rows + grid.row_of(cell) / block_size]
}

// The cell is in the block's square.
pub spec fn covers(block: Block, cell: Cell) -> Bool {
  (left, top) = (first_column + block / block_rows * block_size, block % block_rows * block_size)
  left <= grid.column_of(cell) < left + block_size and top <= grid.row_of(cell) < top + block_size
}

pub fn Die.put(edit self, block: Block, is_metal: Bool) { @metal[block] = is_metal }

// The openings that dough can reach from the barrel, from the top down.
pub fn Die.openings(self) -> List<Opening> {
  var unreached = @metal.map(is_metal => not is_metal), openings = List<Opening>()
  for block in 0..block_rows { _ = flood(edit unreached, block, by_corners: false) }
  for row in 0..block_rows {
    (block, top) = (block_count - block_rows + row, row * block_size)
    if @metal[block] or unreached[block] { continue }
    if openings.last()?.bottom == top {
      openings[openings.size - 1].bottom += block_size
    } else {
      openings.push(Opening { top, bottom: top + block_size })
    }
  }

  openings
}

// The separate pieces of metal, each as its blocks. Blocks that touch at a corner are joined, since
// dough can't pass between them.
pub fn Die.solids(self) -> List<List<Block>> {
  var unseen = copy @metal, solids = List<List<Block>>()
  for block in 0..block_count {
    if unseen[block] { solids.push(flood(edit unseen, block, by_corners: true)) }
  }

  solids
}

// Crosses off the blocks that are joined to `first` through ones still `left`, and returns them.
fn flood(edit left: [Bool], first: Block, by_corners: Bool) -> List<Block> {
  var found = List<Block>(), waiting: List<Block> = [first]
  while waiting.pop() is some(block) {
    if not replace(edit left[block], false) { continue }
    found.push(block)
    (column, row) = (block / block_rows, block % block_rows)
    for x in max(column - 1, 0)..min(column + 2, block_columns) {
      for y in max(row - 1, 0)..min(row + 2, block_rows) {
        if by_corners or x == column or y == row { waiting.push(x * block_rows + y) }
      }
    }
  }

  found
}

pub fn Opening.has(self, row: Row) -> Bool { @top <= row < @bottom }

expect Die.shaped(_ => true).openings().is_empty()

expect Die.shaped(at => 10 < at.y < 60).openings()
  == [Opening { top: 0, bottom: 10 }, Opening { top: 60, bottom: 64 }]

expect Die.shaped(at => at.y < 4 or at.x - at.y == 80).solids().map(solid => solid.size) == [36, 18]

expect Die.shaped(at => 110 < at.x < 120 and at.y > 8 or at.x > 110 and 8 < at.y < 20).openings()
  == [Opening { top: 0, bottom: 8 }]
