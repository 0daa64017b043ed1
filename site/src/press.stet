// The rules of the press, in whole numbers. Each clear cell holds one piece of dough, and pieces
// only move by passing from a cell to its neighbor. Other modules suggest where they should go, but
// can't write a Press's fields, so these rules hold whatever they suggest.
import ./die { Die }
import ./grid { Cell, cell_count, rows }

// A piece of dough is known by the cell that it started in.
pub type Piece = Cell

// A chain of cells from the plunger's face to an opening.
pub type Route = List<Cell>

// How many columns the plunger has swept.
pub type Travel = Int where 0 <= it <= grid.stroke_count

// `ribbon` has the pieces that have left, in the order that they did.
pub type Press {
  pub readonly die: Die,
  pub readonly cells: List<Piece?>,
  pub readonly ribbon: List<Piece>,
  pub readonly travel: Travel,
} where cells.size == cell_count
  // Exactly as much dough has left as the plunger has displaced.
  claim @ribbon.size == @travel * rows
  // Ahead of the plunger the dough has no gaps, and there's none behind it or in the metal.
  claim is_full_from(@cells, @die, @travel * rows)
  // Each piece that was packed is in exactly one place, and there are no others.
  claim every piece: Piece {
    @cells.count_of(some(piece)) + @ribbon.count_of(piece) == Int(not @die.is_metal(piece))
  }
  // Apart from a stroke, a call moves no piece, or trades one pair of neighbors.
  claim every method except [push] {
    @is_rearranged(old self) and (@cells == old @cells or is_one_trade(@cells, old @cells))
  }

spec fn is_one_trade(cells: [Piece?], before: [Piece?]) -> Bool {
  any a: Cell {
    any b: Cell { grid.are_neighbors(a, b) and cells == before.swapped(a, b) }
  }
}

spec fn is_full_from(cells: [Piece?], die: Die, first: Int) -> Bool {
  every cell in 0..cell_count {
    (cells[cell] is not none) == (cell >= first and not die.is_metal(cell))
  }
}

pub fn Press.new(die: Die) -> Press {
  claim result.die == die and result.travel == 0
  claim every cell: Cell { die.is_metal(cell) or result.cells[cell] == some(cell) }

  var cells = List<Piece?>()
  for cell in 0..cell_count {
    cells.push(if die.is_metal(cell) { none } else { cell })
  }

  Press { die, cells, ribbon: [], travel: 0 }
}

// A clear route leads from `start` to the last column by steps between neighbors. It stays ahead of
// the plunger and out of the metal, and never crosses itself.
pub spec fn is_clear_route(route: [Cell], start: Cell, die: Die) -> Bool {
  route.size > 0
    and route[0] == start
    and grid.column_of(route[route.size - 1]) == grid.columns - 1
    and every k in 1..route.size {
      grid.are_neighbors(route[k - 1], route[k])
        and grid.column_of(route[k]) > grid.column_of(start)
        and not die.is_metal(route[k])
        and not route[..k].has(route[k])
    }
}

// Whether dough could be shoved along this route, from the cell `start` on the plunger's face.
fn is_clear(route: [Cell], start: Cell, die: Die) -> Bool {
  claim result == is_clear_route(route, start, die)

  if route.first() != start { return false }
  for k in 1..route.size {
    cell = route[k]
    is_ahead = grid.column_of(cell) > grid.column_of(start)
    if not is_ahead or die.is_metal(cell) or not grid.are_neighbors(route[k - 1], cell) {
      return false
    }

    if route[..k].has(cell) { return false }
  }

  grid.column_of(route[route.size - 1]) == grid.columns - 1
}

// A stroke needs a clear route for each cell of the plunger's face, from the top down.
pub fn Press.can_push(self, routes: [Route]) -> Bool {
  claim result
    == (@travel < grid.stroke_count and routes.size == rows and every row in 0..rows {
      is_clear_route(routes[row], grid.cell_at(@travel, row), @die)
    })

  if @travel == grid.stroke_count or routes.size != rows { return false }
  for row in 0..rows {
    if not is_clear(routes[row], grid.cell_at(@travel, row), @die) { return false }
  }

  true
}

// Traces a piece back through a shove along each of these routes in turn. It's in `cell` after
// them, and this is where it was before them. Each shove brought it one cell along, if it lay on
// that route.
pub spec fn traced_back(cell: Cell, routes: [Route]) -> Cell {
  route = routes.last() else return cell
  came_from = if route.find(cell) is some(k) and k > 0 { route[k - 1] } else { cell }
  traced_back(came_from, routes[..routes.size - 1])
}

// Moves the plunger on by one column, or refuses to and returns false.
pub fn Press.push(edit self, routes: [Route]) -> Bool {
  claim result == (old self).can_push(routes)
  claim if result { @travel == old @travel + 1 } else { identical(self, old self) }
  claim @die == old @die

  // Once a piece is in the ribbon, it keeps its place there.
  claim @ribbon[..old @ribbon.size] == old @ribbon

  // Each cell's piece is the one that the routes brought there.
  claim if result { are_brought(@cells, old @cells, routes) }

  // The ribbon gains the piece that each route in turn found at its end.
  claim if result {
    are_pushed_out(@ribbon[old @ribbon.size..], old @cells, routes)
  }

  if not @can_push(routes) { return false }
  for row, route in routes {
    invariant is_full_from(@cells, @die, @travel * rows + row)
    invariant are_brought(@cells, old @cells, routes[..row])
    invariant are_pushed_out(@ribbon[old @ribbon.size..], old @cells, routes[..row])

    @ribbon.push(shove(edit @cells, route))
  }

  @travel += 1
  true
}

spec fn are_brought(cells: [Piece?], before: [Piece?], routes: [Route]) -> Bool {
  every cell: Cell {
    cells[cell] is none or cells[cell] == before[traced_back(cell, routes)]
  }
}

spec fn are_pushed_out(pieces: [Piece], before: [Piece?], routes: [Route]) -> Bool {
  pieces.size == routes.size and every k, route in routes {
    some(pieces[k]) == before[traced_back(route[route.size - 1], routes[..k])]
  }
}

// Empties the route's first cell, moves each piece one cell along, and returns the one that's
// pushed off the end.
fn shove(edit cells: [Piece?], route: [Cell]) -> Piece {
  proved require cells.size == cell_count and route.size > 0
  proved require every k in 0..route.size {
    cells[route[k]] is not none and not route[..k].has(route[k])
  }

  claim cells[route[0]] is none
  claim every k in 1..route.size { cells[route[k]] == (old cells)[route[k - 1]] }
  claim some(result) == (old cells)[route[route.size - 1]]
  claim every cell: Cell { route.has(cell) or cells[cell] == (old cells)[cell] }
  claim every piece: Piece {
    cells.count_of(some(piece)) + Int(piece == result) == (old cells).count_of(some(piece))
  }

  var carried: Piece? = none
  for cell in route { carried = replace(edit cells[cell], carried) }
  carried else panic("a clear route ends in a full cell")
}

// Lets the pieces in two neighboring cells slip past each other. It does nothing to other cells.
pub fn Press.trade(edit self, a: Cell, b: Cell) {
  spec can_trade =
    grid.are_neighbors(a, b) and old @cells[a] is not none and old @cells[b] is not none
  claim @cells == if can_trade { (old @cells).swapped(a, b) } else { old @cells }
  claim @is_rearranged(old self)

  if grid.are_neighbors(a, b) and @cells[a] is not none and @cells[b] is not none {
    @cells.swap(a, b)
  }
}

// Nothing has changed but which piece is in which cell.
pub spec fn Press.is_rearranged(self, was: Press) -> Bool {
  identical(self, Press { ..was, cells: @cells })
}

// Say that `region` has a cell of the plunger's face and none of the last column, and that dough
// can't step out of it. Then no opening is clear, and the plunger refuses every set of routes.
pub proof fn sealed_press_refuses(press: Press, routes: [Route], region: Set<Cell>, row: grid.Row) {
  require region.has(grid.cell_at(press.travel, row))
  require is_walled_in(region, press.die)
  claim not press.can_push(routes)

  if press.can_push(routes) {
    stays_inside(routes[row], region, press.die, routes[row].size - 1)
  }
}

pub spec fn is_walled_in(region: Set<Cell>, die: Die) -> Bool {
  every inside in region {
    grid.column_of(inside) < grid.columns - 1 and every next: Cell {
      if grid.are_neighbors(inside, next) { die.is_metal(next) or region.has(next) }
    }
  }
}

proof fn stays_inside(route: [Cell], region: Set<Cell>, die: Die, steps: Size) {
  require steps < route.size and is_clear_route(route, route[0], die)
  require is_walled_in(region, die) and region.has(route[0])
  claim region.has(route[steps])

  if steps > 0 { stays_inside(route, region, die, steps - 1) }
}
