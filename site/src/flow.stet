// Works out how the dough flows in the next stroke. Dough is far too thick to swirl or coast, so of
// all the flows that the plunger and the walls allow, it takes the one that needs the least effort.
// Sticking at the walls, lingering in corners and soft dough overtaking stiff all follow from that.
import ./die { Block, Die, block_rows, block_size }
import ./dough { Packing }
import ./grid
import ./least_squares { Problem, Term }
import ./press { Press }
import ./stream { Stream, last_x, last_y, rigid_level }

// The barrel also has a front and a back, which the section doesn't show. This is their drag.
const face_drag = 0.02

// Metal is treated as dough that's nearly impossible to move.
const metal_drag = 1e7

// `effort` is what one stroke takes.
pub data Flow { stream: Stream, effort: F64 }

// There's no flow if metal reaches all the way from the top wall to the bottom one.
pub fn solve(press: Press, packing: Packing) -> Flow? {
  solids = press.die.solids()
  if solids.any(solid => touches_row(solid, 0) and touches_row(solid, block_rows - 1)) {
    return none
  }

  var effort = Effort.new(press.travel)
  stiffness = Stiffness.of(press, packing)
  for x in effort.first_free - 1..=last_x {
    for y in 0..=last_y {
      if x < last_x and y < last_y { effort.add_block(x, y, stiffness.of_block(x, y)) }
      effort.add_shear(x, y, stiffness.around_node(x, y))
    }
  }

  var flow = effort.least()
  for solid in solids { flatten(edit flow.stream, solid) }
  flow
}

fn touches_row(solid: [Block], row: Int) -> Bool { solid.any(block => block % block_rows == row) }

// The solver lets a trace of dough seep through metal. One level for the whole solid stops that.
fn flatten(edit stream: Stream, solid: [Block]) {
  (first_x, first_y) = top_left_node(solid[0])
  level = if touches_row(solid, 0) {
    rigid_level(0)
  } else if touches_row(solid, block_rows - 1) {
    rigid_level(last_y)
  } else {
    stream.level(first_x, first_y)
  }

  for block in solid {
    (x, y) = top_left_node(block)
    for corner in 0..4 { stream.set_level(x + corner % 2, y + corner / 2, level) }
  }
}

fn top_left_node(block: Block) -> (Int, Int) {
  (die.first_column / block_size + block / block_rows, block % block_rows)
}

// ## Stiffness

// The average stiffness in each block of the whole press, or none where there's no dough.
type Stiffness { blocks: List<F64?> }

fn Stiffness.of(press: Press, packing: Packing) -> Stiffness {
  var blocks = List<F64?>.filled(last_x * last_y, none)
  for cell, content in press.cells {
    piece = content else continue
    block = grid.column_of(cell) / block_size * last_y + grid.row_of(cell) / block_size
    share = packing.at(piece).firmness.stiffness / F64(block_size * block_size)
    blocks[block] = (blocks[block] else 0.0) + share
  }

  Stiffness { blocks }
}

fn Stiffness.of_block(self, x: Int, y: Int) -> F64? {
  if 0 <= x < last_x and 0 <= y < last_y { @blocks[x * last_y + y] } else { none }
}

// Layers that slide over each other give way where they're softest, hence the harmonic mean.
fn Stiffness.around_node(self, x: Int, y: Int) -> F64 {
  var count = 0.0, softness = 0.0
  for corner in 0..4 {
    softness += 1.0 / (@of_block(x - corner % 2, y - corner / 2) else continue)
    count += 1.0
  }

  if count == 0.0 { 0.0 } else { count / softness }
}

// ## Effort

// The effort of a stroke, as a sum of squares of the unknown levels. Those are the levels from the
// column `first_free` on, apart from the walls'. The rest move with the plunger.
type Effort { first_free: Int, problem: Problem }

const free_per_column = last_y - 1

fn Effort.new(travel: Int) -> Effort {
  first_free = travel / block_size + 2
  unknown_count = (last_x + 1 - first_free) * free_per_column
  Effort { first_free, problem: Problem.new(unknown_count, 2 * free_per_column) }
}

fn Effort.unknown_at(self, x: Int, y: Int) -> Int? {
  if x < @first_free or y <= 0 or y >= last_y { return none }
  (min(x, last_x) - @first_free) * free_per_column + y - 1
}

// Adds the square of a sum of levels. Each part is a node's x and y, and its level's coefficient.
fn Effort.add(edit self, weight: F64, parts: [(Int, Int, F64)]) {
  var offset = 0.0, terms = List<Term>()
  for (x, y, coefficient) in parts {
    match @unknown_at(x, y) {
      some(unknown) => terms.push(Term { unknown, coefficient })
      none => offset += coefficient * rigid_level(y.clamp(0, last_y))
    }
  }

  @problem.add_square(weight, offset, terms)
}

// The effort of stretching a block, and of dragging dough across each of its sides.
fn Effort.add_block(edit self, x: Int, y: Int, stiffness: F64?) {
  stretch = [(x, y, 1.0), (x + 1, y, -1.0), (x, y + 1, -1.0), (x + 1, y + 1, 1.0)]
  @add(4.0 * (stiffness else 0.0), stretch)

  drag = stiffness.map(amount => amount * face_drag / 2.0) else metal_drag
  for side in 0..2 {
    @add(drag, [(x, y + side, 1.0), (x + 1, y + side, -1.0)])
    @add(drag, [(x + side, y, 1.0), (x + side, y + 1, -1.0)])
  }
}

// The effort of sliding layers past each other. Nothing moves inside a wall, so this makes dough
// stick.
fn Effort.add_shear(edit self, x: Int, y: Int, stiffness: F64) {
  @add(stiffness, [(x, y - 1, 1.0), (x, y + 1, 1.0), (x - 1, y, -1.0), (x + 1, y, -1.0)])
}

fn Effort.least(edit self) -> Flow {
  solution = @problem.solve()
  var stream = Stream.rigid()
  for x in @first_free..=last_x {
    for y in 0..=last_y {
      if @unknown_at(x, y) is some(unknown) { stream.set_level(x, y, solution.unknowns[unknown]) }
    }
  }

  Flow { stream, effort: solution.least_sum }
}
