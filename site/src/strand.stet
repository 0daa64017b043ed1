// The part of the ribbon that comes from one opening.
import ./die { Opening }
import ./press { Piece }
import ./profile { Profile }

// The die is also shallower than the barrel, so a piece covers this many cells on the table.
pub const spread: F32 = 2

// The pieces that left in one stroke, side by side from the opening's top edge to its bottom one.
// Strokes are counted from 1, and `from` and `to` are measured from the strand's tip.
pub data Slice { stroke: Int, pieces: List<Piece>, from: F32, to: F32 }

// A place on a strand. `from_tip` is a distance, and `across` runs from 0 to 1.
pub data Spot { from_tip: F32, across: F32 }

// The strand lies `offset` to the right of the track. `shown` is how much of it has slid into view.
pub type Strand {
  pub readonly opening: Opening,
  pub readonly offset: F32,
  pub readonly slices: List<Slice> = [],
  pub readonly shown: F32 = 0,
  pub readonly profile: Profile = Profile {},
  last_growth: F32 = 0,
}

pub fn Strand.new(opening: Opening, offset: F32) -> Strand { Strand { opening, offset } }

// Dough swells as it comes out of an opening.
pub fn width_from(opening: Opening) -> F32 { F32(opening.bottom - opening.top) * 1.08 + 3 }

pub fn Strand.width(self) -> F32 { width_from(@opening) }

pub fn Strand.length(self) -> F32 { @slices.last()?.to else 0 }

// How long the strand was after this many strokes.
pub fn Strand.length_after(self, strokes: Int) -> F32 {
  @slices.last_where(slice => slice.stroke <= strokes)?.to else 0
}

pub fn Strand.add_slice(edit self, stroke: Int, take pieces: List<Piece>, profile: Profile) {
  @profile = profile
  @last_growth = F32(pieces.size) * spread / @width()
  if pieces.is_empty() { return }
  @slices.push(Slice { stroke, pieces, from: @length(), to: @length() + @last_growth })
}

pub fn Strand.show(edit self, part: F32) { @shown = @length() - @last_growth * (1 - part) }

// How many slices lie between the tip and here, including part of one.
pub fn Strand.slices_before(self, from_tip: F32) -> F32 {
  index = @slices.partition_point(slice => slice.to <= from_tip)
  slice = @slices.get(index) else return F32(index)
  F32(index) + (from_tip - slice.from) / (slice.to - slice.from)
}

pub fn Strand.piece_at(self, spot: Spot) -> Piece? {
  if not (0 <= spot.from_tip <= @shown) { return none }
  (try @slices.first_where(slice => spot.from_tip <= slice.to)).piece_at(spot.across)
}

pub fn Slice.piece_at(self, across: F32) -> Piece? {
  @pieces[try (across * F32(@pieces.size)).floor().to_int(0, @pieces.size - 1)]
}

// How far the slice is from a point along the strand.
pub fn Slice.distance_to(self, from_tip: F32) -> F32 {
  max(max(@from - from_tip, from_tip - @to), 0)
}

// The middle of the slice's piece with this index.
pub fn Slice.spot(self, index: Int) -> Spot {
  Spot { from_tip: (@from + @to) / 2, across: (F32(index) + 0.5) / F32(@pieces.size) }
}

pub fn Strand.spot_of(self, piece: Piece) -> Spot? {
  slice = try @slices.first_where(candidate => candidate.pieces.has(piece))
  slice.spot(try slice.pieces.find(piece))
}
