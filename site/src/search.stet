// Looks for a loading with a long good length. Flavor has no effect on the flow, so one pressing of
// medium dough shows where each cell's piece comes out, whatever the loading. The search nudges
// the edges of courses and layers at random, and keeps each nudge that doesn't cost much.
import random
import ./dough { Flavor }
import ./grid
import ./loading { Loading }
import ./order { Order }
import ./ribbon { Ribbon }
import ./scorecard { Scorecard }

const attempts = 6
const nudges_per_fine = 2000

// Faults cost little at first, so that the whole ribbon is shaped. As they grow dear, an attempt
// gives up the ends that it can't mend.
const fines = [10, 15, 22, 33, 50, 70, 100, 150, 220, 330, 500, 1000]

// A nudge may lose up to this much of the score, which lets an attempt get out of a rut.
const most_loss = scorecard.stroke_worth * 4 / 5

// `ribbon` is that of a whole batch of medium dough, and `flavors` are those of a course's layers.
pub fn best_loading(ribbon: Ribbon, order: Order, flavors: [Flavor]) -> Loading {
  claim result.flavors == flavors

  flat = Loading.flat(flavors, shares(ribbon, order))
  start = Trial.new(flat, Scorecard.new(ribbon.slices(), order))

  // The seed is fixed, so the same order and die always give the same loading.
  var rng = random.new(1), best = start.loading, best_rank = start.rank()
  for _ in 0..attempts {
    var trial = copy start
    for fine in fines {
      for _ in 0..nudges_per_fine {
        if trial.try_nudge(edit rng, fine) and trial.rank() > best_rank {
          (best, best_rank) = (trial.loading, trial.rank())
        }
      }
    }

    if best_rank.0 == grid.stroke_count { break }
  }

  best
}

// The share of the whole ribbon that each stripe of each strand is to have.
fn shares(ribbon: Ribbon, order: Order) -> List<Size> {
  ribbon.strands.flat_map(strand => {
    pieces = strand.slices.sum(slice => slice.pieces.size)
    order.list.map(stripe => Size(pieces * stripe.parts))
  })
}

// A loading, and the scorecard of its packing.
type Trial { loading: Loading, card: Scorecard }

fn Trial.new(take loading: Loading, take card: Scorecard) -> Trial {
  for cell in 0..grid.cell_count { card.pack(cell, loading.flavor_at(cell)) }
  Trial { loading, card }
}

// Of two good lengths that are equal, the one with more pieces right is better.
fn Trial.rank(self) -> (Int, Int) { (@card.length(), @card.right) }

// Returns whether the nudge was kept.
fn Trial.try_nudge(edit self, edit rng: random.Rng, fine: Int) -> Bool {
  (course, layer) = (rng.below(@loading.rows.size), rng.below(@loading.flavors.size))
  edge = if layer == 0 { Edge.start(course) } else { Edge.top(course, layer) }
  step = rng.below(2) * 2 - 1
  least = @card.score(fine) - rng.below(most_loss)
  if not @nudge(edge, step) { return false }
  if @card.score(fine) >= least { return true }
  if not @nudge(edge, -step) { panic("an edge can go back to where it was") }
  false
}

type Edge = start(course: Size) | top(course: Size, layer: Size)

// Moves an edge by one cell if the limits allow, and repacks the line of cells that it passes over.
fn Trial.nudge(edit self, edge: Edge, step: Int) -> Bool {
  match edge {
    :start(course) => {
      if not @loading.shift_course(course, step) { return false }
      column = @loading.columns[course] - max(step, 0)
      for row in 0..grid.rows {
        cell = grid.cell_at(column, row)
        @card.pack(cell, @loading.flavor_at(cell))
      }
    }
    :top(course, layer) => {
      if not @loading.shift_layer(course, layer, step) { return false }
      row = @loading.rows[course][layer] - max(step, 0)
      flavor = @loading.flavors[layer - max(step, 0)]
      for column in @loading.columns[course]..@loading.columns[course + 1] {
        @card.pack(grid.cell_at(column, row), flavor)
      }
    }
  }

  true
}
