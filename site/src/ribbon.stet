// Lays the pieces that have left the press on the table. Each opening gives a strand, and the
// strands slide along one track, side by side.
import shading { Vec2, mix, smoothstep, vec2 }
import ./die { Die }
import ./grid { Row }
import ./press { Piece }
import ./profile { Profile }
import ./strand { Slice, Spot, Strand }
import ./stream { Stream }
import ./track { Track }

const gap_between_strands: F32 = 1.8

// Over the first `lead` of the track, the strands swell and draw together.
pub type Ribbon {
  pub readonly strands: List<Strand>,
  pub readonly width: F32,
  track: Track,
  lead: F32,
  strokes: Int = 0,
}

// A piece as it leaves: the row that it left by, and the level of the flow that carried it.
pub data Departure { piece: Piece, row: Row, level: F64 }

// A cut across a strand. `across` reaches from its center to its right edge.
pub data Section { center: Vec2, across: Vec2 }

pub fn Ribbon.new(die: Die) -> Ribbon {
  openings = die.openings()
  var width: F32 = 0, narrowest = F32(grid.rows)
  for opening in openings {
    width += strand.width_from(opening) + gap_between_strands
    narrowest = min(narrowest, strand.width_from(opening))
  }

  var strands = List<Strand>(), edge = (gap_between_strands - width) / 2
  for opening in openings {
    strands.push(Strand.new(opening, edge + strand.width_from(opening) / 2))
    edge += strand.width_from(opening) + gap_between_strands
  }

  (top, bottom) = (F32(openings.first()?.top else 0), F32(openings.last()?.bottom else 0))
  lead = 9 + (bottom - top - width).abs() * 0.4

  // At the most, all of the dough leaves by the narrowest opening.
  longest = F32(grid.stroke_count * grid.rows) * strand.spread / narrowest
  track = Track.new(vec2(F32(grid.columns), (top + bottom) / 2), lead, width, longest)
  Ribbon { strands, width, track, lead }
}

// Adds the pieces that left in one stroke.
pub fn Ribbon.add(edit self, departures: [Departure], stream: Stream) {
  in_order = departures.sorted_by(departure => departure.level)
  @strokes += 1
  for edit strand in @strands {
    own = in_order.filter(departure => strand.opening.has(departure.row))
    pieces = own.map(departure => departure.piece)
    strand.add_slice(@strokes, pieces, Profile.of(strand.opening, stream))
  }
}

// Each strand's slices.
pub fn Ribbon.slices(self) -> List<List<Slice>> { @strands.map(strand => strand.slices) }

// Shows this part of what the last stroke added.
pub fn Ribbon.show(edit self, part: F32) {
  claim identical(@slices(), old @slices())

  for edit strand in @strands { strand.show(part) }
}

// A strand's offset from the track, and its width, at this distance from the die.
fn Ribbon.lane(self, strand: Strand, distance: F32) -> (F32, F32) {
  (top, bottom) = (F32(strand.opening.top), F32(strand.opening.bottom))
  settled = smoothstep(0, @lead, distance)
  (
    mix((top + bottom) / 2 - @track.at(0).at.y, strand.offset, settled),
    mix(bottom - top, strand.width(), settled),
  )
}

pub fn Ribbon.section(self, strand: Strand, distance: F32) -> Section {
  (offset, width) = @lane(strand, distance)
  bearing = @track.at(distance)
  Section { center: bearing.beside(offset), across: bearing.forward.perpendicular() * (width / 2) }
}

// Where to cut each strand, to keep what left from stroke `first` to stroke `last`. A cut that
// hasn't slid into view yet is at the opening.
pub fn Ribbon.cuts(self, first: Int, last: Int) -> List<Section> {
  var cuts = List<Section>()
  for strand in @strands {
    if strand.slices.is_empty() { continue }
    for strokes in [first - 1, last] {
      cuts.push(@section(strand, max(strand.shown - strand.length_after(strokes), 0)))
    }
  }

  cuts
}

// Where a spot lies on the table. One that hasn't slid into view yet is at the opening.
pub fn Ribbon.place(self, strand: Strand, spot: Spot) -> Vec2 {
  distance = max(strand.shown - spot.from_tip, 0)
  section = @section(strand, distance)
  section.center + section.across * strand.profile.side_for(spot.across, distance)
}

pub fn Ribbon.place_of(self, piece: Piece) -> Vec2? {
  @strands.filter_map(strand => @place(strand, try strand.spot_of(piece))).first()
}

// The way that a piece has slid from its opening. It's empty if the piece isn't on the table.
pub fn Ribbon.path_of(self, piece: Piece) -> List<Vec2> {
  for strand in @strands {
    spot = strand.spot_of(piece) else continue
    slid = strand.shown - spot.from_tip
    if slid < 0 { break }

    steps = (slid / 2).to_int_clamped(0, 9999) + 1
    return List.filled_by(steps + 1, k => @place(strand, Spot {
      ..spot,
      from_tip: strand.shown - slid * F32(k) / F32(steps),
    }))
  }

  []
}

fn Ribbon.length(self) -> F32 { @strands.map(strand => strand.shown).max() else 0 }

// No part of the ribbon is below this point, or to the right of it.
pub fn Ribbon.reach(self) -> Vec2 { @track.reach(@length()) + @width / 2 }

// The piece that lies at this place on the table.
pub fn Ribbon.piece_at(self, place: Vec2) -> Piece? {
  (distance, offset) = @track.locate(place, @length())
  for strand in @strands {
    (middle, width) = @lane(strand, distance)
    side = (offset - middle) / width * 2
    if side.abs() > 1 { continue }
    spot = Spot {
      from_tip: strand.shown - distance,
      across: strand.profile.share_before(side, distance),
    }

    if strand.piece_at(spot) is some(piece) { return piece }
  }

  none
}

// The pieces under a round brush, some of them twice. They're long, so one that it barely touches
// at an end is left out.
pub fn Ribbon.pieces_near(self, place: Vec2, radius: F32) -> List<Piece> {
  (distance, offset) = @track.locate(place, @length())
  var near = List<Piece>()
  for strand in @strands {
    (middle, width) = @lane(strand, distance)
    side = (offset - middle) / width * 2
    for slice in strand.slices {
      along = slice.distance_to(strand.shown - distance) * 2
      if along >= radius { continue }

      half_chord = (radius * radius - along * along).sqrt() / width * 2
      low = strand.profile.share_before((side - half_chord).clamp(-1, 1), distance)
      high = strand.profile.share_before((side + half_chord).clamp(-1, 1), distance)
      for index, piece in slice.pieces {
        if low < slice.spot(index).across < high { near.push(piece) }
      }

      // A piece can be so wide that the brush is on it, and still misses its middle.
      if side.abs() <= 1
          and slice.piece_at(strand.profile.share_before(side, distance)) is some(piece) {
        near.push(piece)
      }
    }
  }

  near
}
