// A packing that hands can make: a few courses, one behind another, each of flat layers.
import json { Json }
import ./dough { Dough, Flavor, Packing }
import ./grid { Cell }

pub const most_courses = 6
pub const shortest_course = 8
pub const most_layers = 16
pub const thinnest_layer = 2

// Every course has a layer for each of `flavors`, from the top down. Counting from the plunger's
// end, course k runs from `columns[k]` to just before `columns[k + 1]`, and `rows[k]` has the edges
// of its layers in the same way.
pub type Loading {
  pub readonly flavors: List<Flavor>,
  pub readonly columns: List<Int>,
  pub readonly rows: List<List<Int>>,
}
  // At most six courses fill all 128 columns, and each is at least 8 long.
  claim 1 <= @rows.size <= 6 and divides(@columns, 128, @rows.size, 8)
  // In each, at most 16 layers fill all 64 rows, and each is at least 2 thick.
  claim 1 <= @flavors.size <= 16
  claim every edges in @rows { divides(edges, 64, @flavors.size, 2) }

pub Loading is Json

// These edges cut `whole` into `count` parts, of at least `least` each.
fn divides(edges: [Int], whole: Int, count: Size, least: Int) -> Bool {
  edges.size - 1 == count
    and edges[0] == 0
    and edges[count] == whole
    and edges.all(edge => 0 <= edge <= whole)
    and every k in 0..count { edges[k + 1] - edges[k] >= least }
}

// Courses that are all alike. Past its least thickness, each layer has rows by its share.
pub fn Loading.flat(flavors: [Flavor], shares: [Size]) -> Loading {
  require 1 <= flavors.size <= most_layers and shares.size == flavors.size and shares.sum() > 0
  claim result.flavors == flavors

  spare = grid.rows - thinnest_layer * flavors.size
  var edges: List<Int> = [0], above = 0
  for k, share in shares {
    invariant above == shares[..k].sum() and 0 <= above <= shares.sum()
    invariant divides(edges, 2 * k + spare * above / shares.sum(), k, 2)

    above += share
    edges.push(thinnest_layer * (k + 1) + spare * above / shares.sum())
  }

  Loading {
    flavors,
    columns: List.filled_by(most_courses + 1, k => grid.columns * k / most_courses),
    rows: List.filled(most_courses, edges),
  }
}

// Moves the start of a course by `step` columns, unless that would break a limit.
pub fn Loading.shift_course(edit self, course: Size, step: Int) -> Bool {
  claim @flavors == old @flavors

  shift(edit @columns, course, step, shortest_course)
}

// Moves the top of a layer by `step` rows, unless that would break a limit.
pub fn Loading.shift_layer(edit self, course: Size, layer: Size, step: Int) -> Bool {
  claim @flavors == old @flavors

  shift(edit @rows[course], layer, step, thinnest_layer)
}

fn shift(edit edges: [Int], k: Size, step: Int, least: Int) -> Bool {
  if k == 0 or k >= edges.size - 1 { return false }
  moved = edges[k] + step
  if moved - edges[k - 1] < least or edges[k + 1] - moved < least { return false }
  edges[k] = moved
  true
}

// The cell is within a layer of this flavor.
pub spec fn Loading.has_layer_at(self, cell: Cell, flavor: Flavor) -> Bool {
  any course in 0..@rows.size {
    @columns[course] <= grid.column_of(cell) < @columns[course + 1]
      and any layer in 0..@flavors.size {
        @rows[course][layer] <= grid.row_of(cell) < @rows[course][layer + 1]
          and @flavors[layer] == flavor
      }
  }
}

pub fn Loading.flavor_at(self, cell: Cell) -> Flavor {
  claim @has_layer_at(cell, result)

  course = part_at(@columns, grid.column_of(cell))
  @flavors[part_at(@rows[course], grid.row_of(cell))]
}

fn part_at(edges: [Int], place: Int) -> Size {
  require edges.size > 1 and edges[0] <= place < edges[edges.size - 1]
  claim result < edges.size - 1 and edges[result] <= place < edges[result + 1]

  var part = 0
  while edges[part + 1] <= place { part += 1 }
  part
}

pub fn Loading.packing(self) -> Packing {
  claim every cell: Cell {
    result.at(cell).firmness == :medium and @has_layer_at(cell, result.at(cell).flavor)
  }

  Packing.by_cell(cell => Dough { flavor: @flavor_at(cell), firmness: :medium })
}
