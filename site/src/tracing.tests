import ./die { Die }
import ./helpers
import ./recipes { Recipe }

fn pressed(die: Die, strokes: Int) -> Batch {
  helpers.pressed(die, Recipe.chevrons.setup().packing, strokes)
}

fn funnel() -> Die { Recipe.chevrons.setup().die }

test "the ribbon's tip began at the opening, and its middle on the barrel's axis" {
  pressing = pressed(funnel(), 40)
  strand = pressing.ribbon.strands[0]
  for piece in strand.slices[0].pieces { expect grid.column_of(piece) >= 121 }

  at_nozzle = piece_at(pressing, vec2(129, 32)) else panic("there's ribbon here")
  expect 30 <= grid.row_of(at_nozzle) <= 33 and 45 < grid.column_of(at_nozzle) < 65
  expect leaving_stroke(pressing, at_nozzle) == 40
  expect leaving_stroke(pressing, strand.slices[0].pieces[0]) == 1
  expect leaving_stroke(pressing, grid.cell_at(0, 0)) is none
}

test "every journey runs unbroken from the starting cell to the piece, and keeps out of the metal" {
  set_time_limit(120s)
  pressing = pressed(Recipe.tagliatelle.setup().die, 40)
  for piece in pressing.press.ribbon {
    path = journey(pressing, piece, 1)
    expect path[0] == grid.center_of(piece)
    expect piece_at(pressing, path[path.size - 1]) == piece
    for k in 1..path.size {
      expect (path[k] - path[k - 1]).length() < 7
      expect not is_deep_in_metal(path[k], pressing.press.die)
    }
  }
}

// Presses a whole batch, and touches the middle of each piece on the table.
fn expect_all_traced(die: Die) {
  pressing = pressed(die, grid.stroke_count)
  var found = List<Piece>()
  for strand in pressing.ribbon.strands {
    for slice in strand.slices {
      for index, piece in slice.pieces {
        expect piece_at(pressing, pressing.ribbon.place(strand, slice.spot(index))) == piece
        found.push(piece)
      }
    }
  }

  expect found.size == 5632 and found.sorted() == pressing.press.ribbon.sorted()
}

test "a whole batch is traced, with no metal at all" {
  set_time_limit(120s)
  expect_all_traced(Die.shaped(_ => false))
}

test "a whole batch is traced through a comb" {
  set_time_limit(120s)
  expect_all_traced(Die.shaped(at => at.x > 116 and at.y.floor_mod(8) < 2))
}

// Dough that clings to the metal is drawn up to a cell under its edge.
fn is_deep_in_metal(at: Vec2, die: Die) -> Bool {
  [vec2(-1.5, -1.5), vec2(1.5, -1.5), vec2(-1.5, 1.5), vec2(1.5, 1.5)].all(
    offset => grid.cell_under(at + offset) is some(cell) and die.is_metal(cell)
  )
}

test "the card and the bare floor give the piece that started there, and the dough the one that's there now" {
  pressing = pressed(funnel(), 20)
  piece = grid.cell_at(10, 32)
  expect piece_at(pressing, stage.plan_corner + vec2(10.5, 32.5)) == piece
  expect piece_at(pressing, vec2(10.5, 32.5)) == piece

  now = pressing.drift.places[piece]
  expect now.x > 30 and piece_at(pressing, now) == piece
  expect piece_at(pressing, vec2(125, 3)) is none
  expect piece_at(pressing, stage.plan_corner + vec2(125, 3)) is none
}
