import ./die { Die }
import ./dough { Dough }

test "the account follows a flavor out of the press, and leaves out what's under metal" {
  // Beet fills the last four columns, and the first die covers four of those cells.
  packing = Packing.shaped(at => Dough { flavor: if at.x > 124 { :beet } else { :egg } })
  var packed = Press.new(Die.shaped(at => 124 < at.x < 126 and at.y < 2))
  expect of(:beet, packed, packing) == Account { packed: 252, in_press: 252, in_ribbon: 0 }

  var open = Press.new(Die.shaped(_ => false))
  routes = List.filled_by(64, row => List.filled_by(128, column => grid.cell_at(column, row)))
  expect open.push(routes)
  expect of(:beet, open, packing) == Account { packed: 256, in_press: 192, in_ribbon: 64 }
  expect of(:ink, open, packing) == Account { packed: 0, in_press: 0, in_ribbon: 0 }
}
