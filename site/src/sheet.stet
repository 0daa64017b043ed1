// The loading sheet: how to pack the press for an order, and what that will give.
import json { Json }
import ./account
import ./amounts { Amount, LayerRow }
import ./batch { Batch }
import ./die { Die }
import ./dough { Dough, Flavor, Packing }
import ./grid
import ./loading { Loading }
import ./order { Order }
import ./search
import ./setup { Setup }
import ./verdict { Run, Tally, Verdict }

// `good_length` and `tallies` are what's promised at the end of the plunger's travel, by the `rule`
// for a good stroke that held when the sheet was worked out. The oldest saved sheets have no
// `rule`, so they're read as having rule 1, which is out of date and keeps them from being shown.
pub type Sheet {
  stripes: Order,
  pub readonly die: Die,
  pub readonly loading: Loading,
  pub readonly good_length: Run,
  pub readonly tallies: List<Tally>,
  pub readonly rule: Int = 1,
}
  // A course has a layer for each stripe, in order, repeated for each opening.
  claim @loading.flavors == @stripes.layers(@die.openings().size)

pub Sheet is Json

// The field keeps the name that it's saved under.
pub fn Sheet.order(self) -> read Order { @stripes }

pub type Refusal = no_opening | too_many_layers(needed: Int) | too_thin | no_good_stroke | no_worker

// This takes seconds, so the page calls it in a worker.
pub fn Sheet.work_out(order: Order, die: Die) -> Sheet {
  claim if succeeds {
    result.order() == order and result.die == die and result.rule == verdict.rule
  }

  // What's promised of a flavor is just what's packed of it.
  claim if succeeds {
    result.tallies.all(
      tally => tally.good + tally.trimmed + tally.in_press
        == account.packed_count(tally.flavor, die, result.loading.packing())
    )
  }

  flavors = order.layers(die.openings().size)
  if flavors.is_empty() { fail Refusal.no_opening }
  if flavors.size > loading.most_layers { fail Refusal.too_many_layers(flavors.size) }

  var trial = Batch.new(die, Packing.by_cell(_ => Dough { flavor: :egg, firmness: :medium }))
  for _ in 0..grid.stroke_count * batch.ticks_per_stroke { trial.tick() }
  slices = trial.ribbon.slices()
  has_room = any stroke in 1..=grid.stroke_count {
    verdict.has_room(verdict.placings(slices, stroke, order), order)
  }

  if not has_room { fail Refusal.too_thin }
  found = search.best_loading(trial.ribbon, order, flavors)

  // The promise is the same verdict that she'll get, on this batch with the loading's flavors.
  if not trial.redye(found.packing()) { panic("a loading is all medium dough") }
  Verdict { good_length, tallies } = Verdict.of(trial, order)
  run = good_length else fail Refusal.no_good_stroke
  Sheet { stripes: order, die, loading: found, good_length: run, tallies, rule: verdict.rule }
}

pub fn Sheet.setup(self) -> Setup { Setup { packing: @loading.packing(), die: @die } }

// ## What it lists

// Rows and columns are counted from 1, as they are for a traced piece.
pub data Layer { flavor: Flavor, first_row: Int, last_row: Int, pieces: Int }

pub fn Layer.row_with(self, amount: Amount) -> LayerRow {
  LayerRow { flavor: @flavor, first_row: @first_row, last_row: @last_row, amount }
}

pub data Course { first_column: Int, last_column: Int, layers: List<Layer> }

// As she loads them, die end first.
pub fn Sheet.courses(self) -> List<Course> {
  List.filled_by(@loading.rows.size, course => @course(course)).reversed()
}

fn Sheet.course(self, course: Size) -> Course {
  (left, right) = (@loading.columns[course], @loading.columns[course + 1])
  layers = List.filled_by(@loading.flavors.size, layer => {
    (top, bottom) = (@loading.rows[course][layer], @loading.rows[course][layer + 1])
    pieces = clear_cells(@die, left, right, top, bottom)
    Layer { flavor: @loading.flavors[layer], first_row: top + 1, last_row: bottom, pieces }
  })

  Course { first_column: left + 1, last_column: right, layers }
}

fn clear_cells(die: Die, left: Int, right: Int, top: Int, bottom: Int) -> Int {
  var count = 0
  for column in left..right {
    for row in top..bottom {
      if not die.is_metal(grid.cell_at(column, row)) { count += 1 }
    }
  }

  count
}
