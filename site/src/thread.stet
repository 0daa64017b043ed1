// The part of a piece's thread that's inside the press. It's led through the places where the piece
// was drawn, but those can be far apart, or have metal between them: in a narrow opening, one
// stroke shoves a piece across dozens of cells. There the thread goes by the shortest clear way.
import shading { Vec2, vec2 }
import ./die { Die }
import ./grid { Cell, cell_at, column_of, row_of }

// From one knot to the next is at most this many columns and rows in all.
const longest_hop = 5

// A point in a cell. `offset` is from the cell's center.
pub data Knot { cell: Cell, offset: Vec2 = Vec2.zero() }

// The knot that's nearest to a place.
fn Knot.at(place: Vec2) -> Knot {
  cell = cell_at(
    place.x.floor().to_int_clamped(0, grid.columns - 1),
    place.y.floor().to_int_clamped(0, grid.rows - 1),
  )
  Knot { cell, offset: (place - grid.center_of(cell)).max(vec2(-0.5, -0.5)).min(vec2(0.5, 0.5)) }
}

pub fn Knot.place(self) -> Vec2 { grid.center_of(@cell) + @offset }

pub type Thread { pub readonly die: Die, pub readonly start: Cell, pub readonly knots: List<Knot> }
  claim @knots.size > 0 and @knots[0].cell == @start
  // It has no long steps, and none through the metal.
  claim every k in 1..@knots.size { is_clear_hop(@knots[k - 1].cell, @knots[k].cell, @die) }

// The cells are near each other, and there's no metal in the box that has them at its corners. A
// straight line from any point of one to any point of the other stays in that box.
pub spec fn is_clear_hop(a: Cell, b: Cell, die: Die) -> Bool {
  (column_of(a) - column_of(b)).abs() + (row_of(a) - row_of(b)).abs() <= longest_hop
    and every column: grid.Column {
      every row: grid.Row {
        if is_between(column, column_of(a), column_of(b))
            and is_between(row, row_of(a), row_of(b)) {
          not die.is_metal(cell_at(column, row))
        }
      }
    }
}

spec fn is_between(n: Int, a: Int, b: Int) -> Bool { a <= n <= b or b <= n <= a }

fn can_hop(a: Cell, b: Cell, die: Die) -> Bool {
  claim result == is_clear_hop(a, b, die)

  (left, right) = (min(column_of(a), column_of(b)), max(column_of(a), column_of(b)))
  (top, bottom) = (min(row_of(a), row_of(b)), max(row_of(a), row_of(b)))
  if right - left + bottom - top > longest_hop { return false }
  for column in left..right + 1 {
    for row in top..bottom + 1 {
      if die.is_metal(cell_at(column, row)) { return false }
    }
  }

  true
}

pub fn Thread.new(die: Die, start: Cell) -> Thread {
  claim result.die == die and result.start == start

  Thread { die, start, knots: [Knot { cell: start }] }
}

pub fn Thread.end(self) -> Cell { @knots[@knots.size - 1].cell }

// Leads the thread on to a place, unless that's in the metal or walled off.
pub fn Thread.lead_to(edit self, place: Vec2) -> Bool {
  claim @die == old @die and @start == old @start
  claim if result { @end() == Knot.at(place).cell } else { identical(self, old self) }

  goal = Knot.at(place)
  if not can_hop(@end(), goal.cell, @die) {
    (kept, way) = @way_to(goal.cell) else return false
    @knots.truncate(kept)
    @follow(way)
  }

  @knots.push(goal)
  true
}

// Ties as few knots along the way as will bring its last cell within a hop.
fn Thread.follow(edit self, way: [Cell]) {
  proved require way.size > 0 and is_clear_way(way, @end(), way[way.size - 1], @die)
  claim @die == old @die and @start == old @start
  claim is_clear_hop(@end(), way[way.size - 1], @die)

  for k in 1..way.size {
    invariant is_clear_hop(@end(), way[k - 1], @die)

    if not can_hop(@end(), way[k], @die) { @knots.push(Knot { cell: way[k - 1] }) }
  }
}

// The shortest clear way to a cell from any knot, and how many knots there are up to that one. So
// if the piece was drawn going into one channel, but really left by the next, that's cut off.
fn Thread.way_to(self, goal: Cell) -> (Int, List<Cell>)? {
  claim if result is some((kept, way)) {
    0 < kept <= @knots.size and is_clear_way(way, @knots[kept - 1].cell, goal, @die)
  }

  if @die.is_metal(goal) { return none }
  tied = Set.of(@knots.map(knot => knot.cell))
  var steps = Map<Cell, Int>(), reached: List<Cell> = [goal], next = 0
  steps[goal] = 0
  while not tied.has(try reached.get(next)) {
    for neighbor in clear_neighbors(reached[next], @die) {
      if steps.has(neighbor) { continue }
      steps[neighbor] = steps[reached[next]] + 1
      reached.push(neighbor)
    }

    next += 1
  }

  from = try @knots.find_last_where(knot => knot.cell == reached[next])
  (from + 1, try walk_down(steps, @knots[from].cell, goal, @die))
}

spec fn is_clear_way(way: [Cell], from: Cell, to: Cell, die: Die) -> Bool {
  way.size > 0
    and way[0] == from
    and way[way.size - 1] == to
    and way.all(cell => not die.is_metal(cell))
    and every k in 1..way.size { grid.are_neighbors(way[k - 1], way[k]) }
}

// `steps` says how far cells are from the goal. Of the shortest ways, this is about the
// straightest.
fn walk_down(steps: Map<Cell, Int>, from: Cell, goal: Cell, die: Die) -> List<Cell>? {
  claim if result is some(way) { is_clear_way(way, from, goal, die) }

  if die.is_metal(from) { return none }
  var way: List<Cell> = [from], at = from
  while at != goal {
    invariant is_clear_way(way, from, at, die)

    nearer = clear_neighbors(at, die).filter(cell => steps.get(cell) == steps[at] - 1)
    at = try nearer.min_by(cell => (grid.center_of(cell) - grid.center_of(goal)).length_squared())
    way.push(at)
  }

  way
}

fn clear_neighbors(cell: Cell, die: Die) -> List<Cell> {
  claim result.all(next => grid.are_neighbors(cell, next) and not die.is_metal(next))

  [cell - grid.rows, cell - 1, cell + 1, cell + grid.rows]
    .filter_map(next => Cell.of(next))
    .filter(next => grid.are_neighbors(cell, next) and not die.is_metal(next))
}
