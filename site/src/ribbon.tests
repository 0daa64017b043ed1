import random
import ./brush { Width }
import ./helpers { plain, pressed, pressed_recipe }
import ./recipes { Recipe }

test "the strands hold just the pieces that have left the press" {
  pressing = pressed_recipe(:tagliatelle, 12)
  strands = pressing.ribbon.strands
  laid = strands.flat_map(strand => strand.slices.flat_map(slice => slice.pieces))
  expect laid.sorted() == pressing.press.ribbon.sorted()

  var area: F32 = 0
  for strand in strands { area += strand.shown * strand.width() }
  expect strands.size == 3 and area.is_near(12 * 64 * 2, 0.1)
}

test "touching the middle of any piece finds that piece" {
  ribbon = pressed_recipe(:tagliatelle, 30).ribbon
  for strand in ribbon.strands {
    for slice in strand.slices {
      for index, piece in slice.pieces {
        expect ribbon.piece_at(ribbon.place(strand, slice.spot(index))) == piece
      }
    }
  }
}

// A die's last column is all that shapes its ribbon. Bit k says that its kth block is clear.
fn die_with_openings(bits: u32) -> Die {
  Die.shaped(at => at.x > 126 and (bits >> (at.y / 2).to_int_clamped(0, 31)) & 1 == 0)
}

// A whole batch's ribbon, made without a press. `favored` of each stroke's 64 pieces leave by one
// opening, and the rest by any.
fn laid_at_random(die: Die, favored: Int, seed: Int) -> Ribbon {
  var ribbon = Ribbon.new(die), rng = random.new(seed)
  rows = die.openings().map(opening => opening.top)
  favorite = rows[rng.below(rows.size)]
  for stroke in 0..grid.stroke_count {
    departures = List.filled_by(64, k => Departure {
      piece: stroke * 64 + k,
      row: if k < favored { favorite } else { rows[rng.below(rows.size)] },
      level: F64(k),
    })

    ribbon.add(departures, Stream.rigid())
  }

  ribbon.show(1)
  ribbon
}

// Touches each piece once, in its middle or near one of its sides or corners.
fn expect_touches_find(ribbon: Ribbon) {
  for strand in ribbon.strands {
    for slice in strand.slices {
      for index, piece in slice.pieces {
        (along, across) = (F32(piece % 3 - 1) * 0.45, F32(piece / 3 % 3 - 1) * 0.45)
        spot = Spot {
          from_tip: slice.spot(index).from_tip + along * (slice.to - slice.from),
          across: slice.spot(index).across + across / F32(slice.pieces.size),
        }

        expect ribbon.piece_at(ribbon.place(strand, spot)) == piece
      }
    }
  }
}

test "a touch finds the piece that lies there, whatever the openings" (
  bits: u32,
  favored: Row,
  seed: u16,
) {
  set_time_limit(120s)
  if bits != 0 {
    expect_touches_find(laid_at_random(die_with_openings(bits), favored, seed))
  }
}

test "the finest brush takes in the piece that it's on, whatever the openings" (
  bits: u32,
  favored: Row,
  seed: u16,
) {
  set_time_limit(120s)
  if bits == 0 { return }
  var rng = random.new(seed)
  ribbon = laid_at_random(die_with_openings(bits), favored, seed)
  for strand in ribbon.strands {
    for _ in 0..10 {
      spot = Spot {
        from_tip: F32(0.01 + rng.float() * 0.98) * strand.shown,
        across: F32(0.01 + rng.float() * 0.98),
      }

      piece = strand.piece_at(spot) else continue
      expect ribbon.pieces_near(ribbon.place(strand, spot), Width.fine.radius).has(piece)
    }
  }
}

test "touching the bare table, the press or the space past the tip finds nothing" {
  ribbon = pressed_recipe(:tricolore, 2).ribbon
  expect ribbon.piece_at(vec2(132, 32)) is not none
  for place in [vec2(132, 50), vec2(120, 32), vec2(145, 32), vec2(250, 100)] {
    expect ribbon.piece_at(place) is none
  }

  expect Ribbon.new(Die.shaped(_ => true)).piece_at(vec2(132, 32)) is none
}

test "layers keep their order across the ribbon" {
  pressing = pressed_recipe(:tricolore, 60)

  // The outer layers take this long to reach the opening. Even then, the very edges have scraps of
  // the egg dough that first lined the funnel.
  for slice in pressing.ribbon.strands[0].slices[30..] {
    flavors = slice.pieces[2..62].map(piece => pressing.packing.at(piece).flavor)
    changes = List.filled_by(59, k => flavors[k] != flavors[k + 1]).count(differs => differs)
    expect changes == 4 and flavors[0] == :spinach and flavors[30] == :tomato
  }
}

test "even the widest ribbon is all within its reach" {
  comb = Die.shaped(at => at.x > 126 and at.y.floor_mod(4) < 2)
  pressing = pressed(comb, Recipe.tricolore.setup().packing)
  expect pressing.is_finished()

  (ribbon, reach) = (pressing.ribbon, pressing.ribbon.reach())
  expect ribbon.strands.size == 16
  for strand in ribbon.strands {
    for slice in strand.slices {
      expect ribbon.place(strand, slice.spot(0)).max(reach) == reach
    }
  }
}

test "pieces come onto the table about where they were in the opening" {
  pressing = pressed_recipe(:tricolore, 30)
  (ribbon, strand) = (pressing.ribbon, pressing.ribbon.strands[0])
  slice = strand.slices[29]
  for index in 8..56 {
    at_opening = ribbon.place(strand, Spot { ..slice.spot(index), from_tip: strand.shown })
    expect at_opening.y.is_near(pressing.drift.places[slice.pieces[index]].y, 1)
  }
}

test "a maze that lets the first stroke through lets them all, and every piece lands on the table" {
  set_time_limit(240s)
  for seed in 0..3 {
    pressing = pressed(helpers.maze(seed, 0.3), Recipe.race.setup().packing)
    expect pressing.is_finished()

    laid = pressing.ribbon.strands.flat_map(strand => strand.slices.flat_map(slice => slice.pieces))
    expect laid.sorted() == pressing.press.ribbon.sorted()
    expect pressing.drift.places.all(place => place.is_finite())
  }
}

test "the line between soft and stiff dough doesn't jump at the opening" {
  pressing = pressed_recipe(:race, 22)
  (ribbon, strand) = (pressing.ribbon, pressing.ribbon.strands[0])
  slice = strand.slices[21]
  index = slice.pieces.count(piece => pressing.packing.at(piece).firmness == :soft)
  at_opening = ribbon.place(strand, Spot { ..slice.spot(index), from_tip: strand.shown })
  expect index > 40 and at_opening.y.is_near(pressing.drift.places[slice.pieces[index]].y, 1.5)
}

// A maze has strands that some strokes add nothing to.
test "between a strand's two cuts lie just the pieces of those strokes" {
  set_time_limit(120s)
  die = [Recipe.tagliatelle.setup().die, helpers.maze(0, 0.3)][each(0, 1)]
  pressing = pressed(die, plain(), 30)
  ribbon = pressing.ribbon
  strands = ribbon.strands.filter(strand => strand.shown > 0)
  for (first, last) in [(1, 30), (7, 7), (12, 25)] {
    (cuts, out) = (ribbon.cuts(first, last), pressing.press.ribbon)
    expect strands.size >= 3 and cuts.size == 2 * strands.size
    for k, cut in cuts {
      (strand, later) = (strands[k / 2], out[[first - 1, last][k % 2] * 64..])
      behind = strand.slices.sum(slice => slice.pieces.count(piece => later.has(piece)))
      expected = ribbon.section(strand, F32(behind) * 2 / strand.width())
      expect (cut.center - expected.center).length() < 0.01
    }
  }
}

test "a cut behind the stroke that's under way waits at the opening" {
  var ribbon = pressed_recipe(:tricolore, 3).ribbon
  ribbon.show(0.5)
  expect ribbon.cuts(1, 3)[1].center == vec2(128, 32)
}
