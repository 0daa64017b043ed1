// Where each piece is, more finely than by its cell. Routes go by whole cells, so by themselves
// they would fray a stripe a little more at every stroke. Each piece therefore also drifts smoothly
// with the flow, and after a stroke, neighbors trade cells until each is in the one that suits it
// best.
import shading { Vec2, vec2 }
import ./grid { Cell }
import ./press { Piece, Press }
import ./stream { Stream }

// After a stroke, no piece is farther than this from the center of its cell.
pub const leash: F32 = 2.5

// A piece drifts no farther than this without looking at the flow again.
const longest_step: F32 = 1.0

const most_settling_passes = 12

const trail_spacing: F32 = 2.5

// Each list has an item for each piece. `before` is as things were before the last advance, and a
// trail has places that the piece has passed.
pub type Drift {
  pub readonly places: List<Vec2>,
  before: List<Vec2>,
  pub readonly trails: List<List<Vec2>>,
}

pub fn Drift.new() -> Drift {
  places = List.filled_by(grid.cell_count, cell => grid.center_of(cell))
  Drift { places, before: places, trails: List.filled_by(grid.cell_count, _ => []) }
}

// Where a piece was at some point of the last advance, as `phase` goes from 0 to 1.
pub fn Drift.place_of(self, piece: Piece, phase: F32) -> Vec2 {
  @before[piece].mix(@places[piece], phase)
}

// Carries the pieces along for part of a stroke, by the end of which the plunger is at `face`.
pub fn Drift.advance(edit self, pieces: [Piece], stream: Stream, strokes: F32, face: F32) {
  for piece in pieces {
    from = @places[piece]
    last_noted = @trails[piece].last() else grid.center_of(piece)
    if (from - last_noted).length() > trail_spacing { @trails[piece].push(from) }

    moved = carry(from, stream, strokes)
    @before[piece] = from
    @places[piece] = vec2(max(moved.x, face), moved.y)
  }
}

fn carry(from: Vec2, stream: Stream, strokes: F32) -> Vec2 {
  var at = from, left = strokes
  while left > 0 {
    velocity = stream.velocity(at)
    time = min(left, longest_step / max(velocity.length(), 0.001))
    at += stream.velocity(at + velocity * (time / 2)) * time
    left -= time
  }

  at
}

// Brings the press's cells and the pieces' places back together after a stroke.
pub fn Drift.settle(edit self, edit press: Press) {
  claim press.is_rearranged(old press)

  for _ in 0..most_settling_passes {
    if @trade_once(edit press) == 0 { break }
  }

  for cell, content in press.cells {
    piece = content else continue
    stray = @places[piece] - grid.center_of(cell)
    if stray.length() > leash { @places[piece] -= stray * (1 - leash / stray.length()) }
  }
}

// Has each two neighbors trade cells if they're in the wrong order, and returns how many did.
fn Drift.trade_once(self, edit press: Press) -> Int {
  claim press.is_rearranged(old press)

  var trades = 0
  for cell in press.travel * grid.rows..grid.cell_count {
    if grid.row_of(cell) < grid.rows - 1 and @gap(press, cell, cell + 1).y < 0 {
      press.trade(cell, cell + 1)
      trades += 1
    }

    right = Cell.of(cell + grid.rows) else continue
    if @gap(press, cell, right).x < 0 {
      press.trade(cell, right)
      trades += 1
    }
  }

  trades
}

// From the piece in one cell to the piece in another. It's zero if either cell is empty.
fn Drift.gap(self, press: Press, from: Cell, to: Cell) -> Vec2 {
  (some(first), some(second)) = (press.cells[from], press.cells[to]) else return Vec2.zero()
  @places[second] - @places[first]
}
