// Turns a smooth flow into routes from cell to cell, which the press then checks and follows.
import ./grid { Cell, Row }
import ./press { Route, Travel }
import ./stream { Stream }

// There's one route for each row of the plunger's face. Each carries one piece, so a cell is passed
// through about as often as the flow is fast there.
pub fn through(stream: Stream, travel: Travel) -> List<Route> {
  // If every stroke followed the same lines, a cell that should pass 1.4 pieces would always
  // pass 1. Steps of the golden ratio spread the lines evenly over each row.
  offset = (0.5 + F64(travel) * 0.618034).floor_mod(1.0)
  List.filled_by(grid.rows, row => follow_level(stream, travel, row, F64(row) + offset))
}

// Walks along the line of one level, with lower levels on the left hand. A wall has one level all
// along it, so the line can only end at an opening.
fn follow_level(stream: Stream, travel: Travel, row: Row, level: F64) -> Route {
  var route = List<Cell>(), walker = Walker { column: travel, row, heading: Heading { x: 1, y: 0 } }
  while walker.column < grid.columns {
    cell = grid.cell_at(walker.column, walker.row)

    // A line can pass through a cell twice where it rounds an eddy. The loop is left out.
    if route.find(cell) is some(earlier) { route.truncate(earlier) }
    route.push(cell)

    (left, right) = (walker.heading.left(), walker.heading.right())
    if walker.level_ahead(stream, left) >= level {
      walker.heading = left
    } else if walker.level_ahead(stream, right) < level {
      walker.heading = right
    }

    walker.column += walker.heading.x
    walker.row += walker.heading.y
  }

  route
}

data Heading { x: Int, y: Int }

fn Heading.left(self) -> Heading { Heading { x: @y, y: -@x } }

fn Heading.right(self) -> Heading { Heading { x: -@y, y: @x } }

data Walker { column: Int, row: Int, heading: Heading }

// The level at the corner of the walker's cell that's ahead of it, on this side.
fn Walker.level_ahead(self, stream: Stream, side: Heading) -> F64 {
  stream.level_at_corner(
    @column + (1 + @heading.x + side.x) / 2,
    @row + (1 + @heading.y + side.y) / 2,
  )
}
