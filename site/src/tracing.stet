// Finds the piece of dough at a place on the table, and the way that it came there.
import shading { Vec2, vec2 }
import ./batch { Batch }
import ./grid { Cell }
import ./press { Piece }
import ./stage

// The piece that's seen here, on the ribbon or in the press. On the card, or on the floor that the
// plunger has uncovered, it's the one that started in that cell.
pub fn piece_at(batch: Batch, place: Vec2) -> Piece? {
  if grid.cell_under(place - stage.plan_corner) is some(cell) { return packed_in(batch, cell) }
  cell = grid.cell_under(place) else return batch.ribbon.piece_at(place)
  if place.x < batch.face() or batch.press.die.is_metal(cell) { return packed_in(batch, cell) }
  batch.moving().min_by(piece => (batch.drift.places[piece] - place).length_squared())
}

fn packed_in(batch: Batch, cell: Cell) -> Piece? {
  if batch.press.die.is_metal(cell) { none } else { cell }
}

// The number of the stroke that pushed a piece out, counting from 1, if it has left.
pub fn leaving_stroke(batch: Batch, piece: Piece) -> Int? {
  (try batch.press.ribbon.find(piece)) / grid.rows + 1
}

// The way from the middle of a piece's starting cell to where it's drawn now.
pub fn journey(batch: Batch, piece: Piece, phase: F32) -> List<Vec2> {
  now = batch.drift.place_of(piece, phase)
  on_table = batch.ribbon.path_of(piece)
  var path: List<Vec2> = [grid.center_of(piece)]
  path.extend(batch.drift.trails[piece].filter(point => point.x < grid.size.x))
  if on_table.is_empty() { path.push(now.min(grid.size)) } else { path.extend(on_table) }
  path
}
