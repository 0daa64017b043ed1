// How the pieces of a slice are spread across its strand. In the opening, fast dough is narrow and
// slow dough is broad. They even out over the first few cells of the table.
import shading { smoothstep }
import ./die { Opening }
import ./grid
import ./stream { Stream }

const evening_out: F32 = 14

// The middle is usually fastest. `skew` is positive if the dough is faster above it than below.
pub data Profile { skew: F32 = 0 }

// The profile that sends the right share of the flow through each half of the opening.
pub fn Profile.of(opening: Opening, stream: Stream) -> Profile {
  top = stream.level_at_corner(grid.columns, opening.top)
  middle = stream.level_at_corner(grid.columns, (opening.top + opening.bottom) / 2)
  bottom = stream.level_at_corner(grid.columns, opening.bottom)
  upper_share = shading.saturate(F32((middle - top) / max(bottom - top, 0.001)))

  // This is the root of the cubic below. Past a half, the profile would fold over itself.
  Profile { skew: (((upper_share * 2 - 1).asin() / 3).sin() * 2).clamp(-0.5, 0.5) }
}

// The share of a slice that lies before `side`, which runs from -1 to 1 across the strand.
pub fn Profile.share_before(self, side: F32, from_die: F32) -> F32 {
  uneven = smoothstep(evening_out, 0, from_die)
  skewed = side + (1 - side * side) * @skew * uneven
  (skewed + (skewed - skewed.powi(3)) / 2 * uneven) / 2 + 0.5
}

// The reverse of that, found by halving.
pub fn Profile.side_for(self, share: F32, from_die: F32) -> F32 {
  var side: F32 = 0, step: F32 = 0.5
  for _ in 0..14 {
    side += if @share_before(side, from_die) < share { step } else { -step }
    step /= 2
  }

  side
}
