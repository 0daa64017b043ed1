import ./die { Die }
import ./drift
import ./helpers { plain, pressed, pressed_recipe }

test "the ribbon's tip began at the opening, and its middle on the barrel's axis" {
  pressing = pressed_recipe(:chevrons, 40)
  strand = pressing.ribbon.strands[0]
  for piece in strand.slices[0].pieces { expect grid.column_of(piece) >= 121 }

  at_nozzle = piece_at(pressing, vec2(129, 32), 1) else panic("there's ribbon here")
  expect 30 <= grid.row_of(at_nozzle) <= 33 and 45 < grid.column_of(at_nozzle) < 65
  expect leaving_stroke(pressing, at_nozzle) == 40
  expect leaving_stroke(pressing, strand.slices[0].pieces[0]) == 1
  expect leaving_stroke(pressing, grid.cell_at(0, 0)) is none
}

// Checks each step of a thread, and every quarter of a cell along it. Then returns its end.
fn end_of_sound_thread(pressing: Batch, piece: Piece, phase: F32) -> Vec2 {
  path = journey(pressing, piece, phase)
  expect path[0] == grid.center_of(piece)
  for k in 1..path.size {
    (from, to) = (path[k - 1], path[k])
    expect (to - from).length() < 7
    if max(from.x, to.x) < 92 or min(from.x, to.x) >= 128 { continue }

    parts = ((to - from).length() * 4).to_int_clamped(0, 99) + 1
    for part in 0..=parts {
      expect not is_in_metal(from.mix(to, F32(part) / F32(parts)), pressing.press.die)
    }
  }

  path[path.size - 1]
}

// A thread may graze the metal's edge.
fn is_in_metal(at: Vec2, die: Die) -> Bool {
  [vec2(-0.01, -0.01), vec2(0.01, -0.01), vec2(-0.01, 0.01), vec2(0.01, 0.01)].all(
    offset => grid.cell_under(at + offset) is some(cell) and die.is_metal(cell)
  )
}

test "every journey runs unbroken from the starting cell to the piece, and keeps out of the metal" {
  set_time_limit(120s)
  pressing = pressed_recipe(:tagliatelle, 40)
  for piece in pressing.press.ribbon {
    expect piece_at(pressing, end_of_sound_thread(pressing, piece, 1), 1) == piece
  }
}

// Presses a whole batch, touches the middle of each piece on the table, and follows the thread of
// every piece, there or in the press.
fn expect_all_traced(die: Die) {
  pressing = pressed(die, plain())
  var found = List<Piece>()
  for strand in pressing.ribbon.strands {
    for slice in strand.slices {
      for index, piece in slice.pieces {
        middle = pressing.ribbon.place(strand, slice.spot(index))
        expect piece_at(pressing, middle, 1) == piece
        expect (end_of_sound_thread(pressing, piece, 1) - middle).length() < 0.01
        found.push(piece)
      }
    }
  }

  expect found.size == 5632 and found.sorted() == pressing.press.ribbon.sorted()
  for content in pressing.press.cells {
    piece = content else continue
    end = end_of_sound_thread(pressing, piece, 1)
    expect (end - pressing.drift.places[piece]).length() < drift.leash + 0.01
  }
}

test "a whole batch is traced, with no metal at all" {
  set_time_limit(120s)
  expect_all_traced(Die.shaped(_ => false))
}

test "a whole batch is traced through a comb" {
  set_time_limit(120s)
  expect_all_traced(Die.shaped(at => at.x > 116 and at.y.floor_mod(8) < 2))
}

test "a whole batch is traced through a slit of two rows" {
  set_time_limit(120s)
  expect_all_traced(helpers.slit(30, 32))
}

test "a whole batch is traced through a slit of four rows" {
  set_time_limit(120s)
  expect_all_traced(helpers.slit(30, 34))
}

test "a whole batch is traced through a maze" {
  set_time_limit(120s)
  expect_all_traced(helpers.maze(0, 0.3))
}

// The press has made the whole stroke by then, so its cells are far ahead of what's drawn.
test "in the middle of a stroke, a thread ends at the piece as it's drawn" {
  set_time_limit(120s)
  var pressing = pressed(helpers.slit(30, 32), plain(), 20)
  for _ in 0..2 {
    pressing.tick()
    pressing.tick()
    pressing.show_ribbon(pressing.face() - 0.1)
    for piece in pressing.moving() {
      (end, drawn) =
        (end_of_sound_thread(pressing, piece, 0.4), pressing.drift.place_of(piece, 0.4))
      if not pressing.ribbon.path_of(piece).is_empty() {
        expect piece_at(pressing, end, 0.4) == piece
      } else if grid.cell_under(drawn) is some(cell) and not pressing.press.die.is_metal(cell) {
        expect (end - drawn).length() < 0.01
      }
    }
  }
}

test "the card and the bare floor give the piece that started there, and the dough the one that's there now" {
  pressing = pressed_recipe(:chevrons, 20)
  piece = grid.cell_at(10, 32)
  expect piece_at(pressing, stage.plan_corner + vec2(10.5, 32.5), 1) == piece
  expect piece_at(pressing, vec2(10.5, 32.5), 1) == piece

  now = pressing.drift.places[piece]
  expect now.x > 30 and piece_at(pressing, now, 1) == piece
  expect piece_at(pressing, vec2(125, 3), 1) is none
  expect piece_at(pressing, stage.plan_corner + vec2(125, 3), 1) is none
}
