import ./grid { cell_at }

fn open_press() -> Press { Press.new(Die.shaped(_ => false)) }

fn straight_routes(travel: Travel) -> List<Route> {
  List.filled_by(rows, row => List.filled_by(grid.columns - travel, k => cell_at(travel + k, row)))
}

test "a stroke moves each piece one cell along its route, and the last column leaves" {
  var press = open_press()
  expect press.push(straight_routes(0))
  expect press.travel == 1
  expect press.ribbon == List.filled_by(rows, row => cell_at(127, row))
  expect press.cells[cell_at(0, 7)] is none
  expect press.cells[cell_at(1, 7)] == cell_at(0, 7)
  expect press.cells[cell_at(127, 7)] == cell_at(126, 7)
}

test "a piece on two routes is moved by both, in their order" {
  var press = open_press(), routes = straight_routes(0)

  // The top route drops into the second row at column 5, and follows that to the end.
  routes[0] = routes[0][..6] + routes[1][5..]
  expect press.push(routes)
  expect press.ribbon[..3] == [cell_at(127, 1), cell_at(126, 1), cell_at(127, 2)]
  expect press.cells[cell_at(6, 0)] == cell_at(6, 0)
  expect press.cells[cell_at(5, 1)] == cell_at(4, 1)
  expect press.cells[cell_at(6, 1)] == cell_at(5, 0)
  expect press.cells[cell_at(7, 1)] == cell_at(5, 1)
}

test "the plunger stops at the end of its travel" {
  var press = open_press()
  for travel in 0..grid.stroke_count { expect press.push(straight_routes(travel)) }
  expect not press.push(straight_routes(grid.stroke_count))
  expect press.ribbon.size == 88 * 64
}

test "a route through metal is refused" {
  var press = Press.new(Die.shaped(at => at.x > 126 and at.y < 2))
  expect not press.push(straight_routes(0))
}

test "a route that jumps, stops short, doubles back or starts elsewhere is refused" {
  var press = open_press(), routes = straight_routes(0)
  good = copy routes[5]
  faulty: List<Route> = [
    good[..9] + good[10..],
    good[..127],
    good[..10] + good[8..],
    good[1..],
    [cell_at(0, 5)] + routes[6],
    [],
  ]
  for route in faulty {
    routes[5] = route
    expect not press.push(routes)
  }

  expect not press.push(straight_routes(0)[1..])
  expect press.cells == open_press().cells
}

test "only neighbors that both hold dough can trade" {
  var press = open_press()
  expect press.push(straight_routes(0))
  before = copy press.cells
  press.trade(cell_at(0, 0), cell_at(1, 0))
  press.trade(cell_at(5, 0), cell_at(5, 2))
  expect press.cells == before

  press.trade(cell_at(5, 0), cell_at(5, 1))
  expect press.cells[cell_at(5, 0)] == cell_at(4, 1)
  expect press.cells[cell_at(5, 1)] == cell_at(4, 0)
}
