import ./helpers { plain, plate, pressed, soft_over_stiff }

test "a whole batch leaves the corners behind, and ends by itself" {
  set_time_limit(120s)
  batch = pressed(plate(16), plain(), grid.stroke_count + 1)
  expect batch.is_finished() and not batch.is_blocked()
  expect batch.face() == 88 and batch.press.ribbon.size == 88 * 64
  expect batch.press.ribbon.has(grid.cell_at(30, 32))
  expect not batch.press.ribbon.has(grid.cell_at(107, 1))
  expect not batch.press.ribbon.has(grid.cell_at(107, 62))
}

test "a closed die holds the plunger still" {
  batch = pressed(plate(0), plain(), 2)
  expect batch.is_blocked() and batch.face() == 0 and batch.press.ribbon.is_empty()
  expect batch.drift.places == Drift.new().places
}

test "each piece is drawn near the cell that holds it, and nearly all without being pulled there" {
  batch = pressed(plate(16), plain(), 20)
  var strays = List<F32>()
  for cell, content in batch.press.cells {
    piece = content else continue
    strays.push((batch.drift.places[piece] - grid.center_of(cell)).length())
  }

  expect strays.all(stray => stray < drift.leash + 0.001)
  expect strays.count(stray => stray > drift.leash - 0.001) < strays.size / 50
}

test "soft dough leaves before the stiff dough that was packed beside it" {
  ribbon = pressed(plate(16), soft_over_stiff(), 20).press.ribbon
  soft = ribbon.count(piece => grid.row_of(piece) < 32)
  expect soft > ribbon.size * 6 / 10
}
