// Finds the piece of dough at a place on the table, and the way that it came there.
import shading { Vec2, vec2 }
import ./batch { Batch }
import ./grid { Cell }
import ./press { Piece }
import ./stage
import ./thread { Thread }

// The piece that's seen here at this phase of the last tick, on the ribbon or in the press. On the
// card, or on the floor that the plunger has uncovered, it's the one that started in that cell.
pub fn piece_at(batch: Batch, place: Vec2, phase: F32) -> Piece? {
  claim if grid.cell_under(place - stage.plan_corner) is some(cell) {
    if batch.press.die.is_metal(cell) { result is none } else { result == cell }
  }

  if grid.cell_under(place - stage.plan_corner) is some(cell) { return packed_in(batch, cell) }
  cell = grid.cell_under(place) else return batch.ribbon.piece_at(place)
  if place.x < batch.face_at(phase) or batch.press.die.is_metal(cell) {
    return packed_in(batch, cell)
  }

  batch.moving().min_by(piece => (batch.drift.place_of(piece, phase) - place).length_squared())
}

fn packed_in(batch: Batch, cell: Cell) -> Piece? {
  if batch.press.die.is_metal(cell) { none } else { cell }
}

// The number of the stroke that pushed a piece out, counting from 1, if it has left.
pub fn leaving_stroke(batch: Batch, piece: Piece) -> Int? {
  claim match result {
    some(stroke) => 1 <= stroke <= batch.press.travel
      and batch.press.ribbon[(stroke - 1) * grid.rows..stroke * grid.rows].has(piece)
    none => batch.press.cells.has(some(piece)) or batch.press.die.is_metal(piece)
  }

  (try batch.press.ribbon.find(piece)) / grid.rows + 1
}

// The way from the middle of a piece's starting cell to where it's drawn now.
pub fn journey(batch: Batch, piece: Piece, phase: F32) -> List<Vec2> {
  on_table = batch.ribbon.path_of(piece)
  inside = thread_to(on_table.first() else batch.drift.place_of(piece, phase), batch, piece)
  inside.knots.map(knot => knot.place()) + on_table
}

fn thread_to(end: Vec2, batch: Batch, piece: Piece) -> Thread {
  claim result.start == piece and result.die == batch.press.die

  var inside = Thread.new(batch.press.die, piece)
  for place in batch.drift.trails[piece] {
    if place.x < grid.size.x { _ = inside.lead_to(place) }
  }

  // Dough that clings to the metal can be drawn under its edge, but is never really there.
  if not inside.lead_to(end) and true_place(batch, piece) is some(place) {
    _ = inside.lead_to(place)
  }

  inside
}

fn true_place(batch: Batch, piece: Piece) -> Vec2? {
  grid.center_of(batch.press.cells.find(some(piece)) else return batch.ribbon.place_of(piece))
}
