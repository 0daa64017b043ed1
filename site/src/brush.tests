import ./recipes { Recipe }

fn swept(brush: Brush, from: Vec2, to: Vec2) -> Setup {
  var setup = Recipe.tricolore.setup()
  brush.sweep(edit setup, from, to)
  setup
}

test "packing fills the whole sweep, and its mirror image only if that's asked for" (
  is_mirrored: Bool,
) {
  ink = Dough { flavor: :ink, firmness: :stiff }
  setup = swept(Brush { tool: :pack, dough: ink, is_mirrored }, vec2(10, 10), vec2(50, 10))
  expect setup.packing.at(grid.cell_at(30, 12)) == ink
  expect setup.packing.at(grid.cell_at(30, 14)) != ink
  expect (setup.packing.at(grid.cell_at(30, 51)) == ink) == is_mirrored
  expect setup.die == Recipe.tricolore.setup().die
}

test "metal stays out of the plunger's way, and splits the opening" {
  setup = swept(Brush { tool: :metal, width: :fine }, vec2(0, 32), vec2(130, 32))
  expect not setup.die.is_metal(grid.cell_at(91, 32)) and setup.die.is_metal(grid.cell_at(92, 32))
  expect setup.die.openings().map(opening => (opening.top, opening.bottom)) == [(22, 30), (34, 42)]
}

test "the finest brush still carves a channel that dough can pass, wherever it's held" {
  for k in 0..20 {
    y = 4 + F32(k) / 10
    setup =
      swept(Brush { tool: :carve, width: :fine, is_mirrored: false }, vec2(90, y), vec2(130, y))
    expect setup.die.openings().size == 2 and setup.die.solids().size == 3
  }
}
