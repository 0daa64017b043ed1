// How near each stroke is to being good, kept up to date as the search repacks one cell at a time.
// It only guides the search. What a loading is promised to give comes from `verdict.stet`.
import ./dough { Flavor }
import ./grid { Cell }
import ./order { Order }
import ./strand { Slice }
import ./verdict

// What a stroke in the good length is worth, where a wrong piece anywhere costs 1.
pub const stroke_worth = 100

// Where a cell's piece comes out, and the flavor that's right there.
data Goal { stroke: Size, stripe: Size, flavor: Flavor, is_met: Bool = false }

// How many more pieces have to be right: in `all`, in each stripe, and in those of the stripes that
// are `short`. The first two go below 0 if there are some to spare.
data Lack { all: Int, by_stripe: List<Int>, short: Int }

fn Lack.faults(self) -> Int { max(@all, 0) + @short }

pub type Scorecard { goals: List<Goal?>, lacks: List<Lack>, pub readonly right: Int = 0 }

// For a whole batch that has come out in these slices. No piece is right until it's packed.
pub fn Scorecard.new(slices: [List<Slice>], order: Order) -> Scorecard {
  var goals = List<Goal?>.filled(grid.cell_count, none), lacks = List<Lack>()
  for stroke in 0..grid.stroke_count {
    var counts = List.filled(order.list.size, 0)
    for placing in verdict.placings(slices, stroke + 1, order) {
      stripe = placing.stripe
      goals[placing.piece] = Goal { stroke, stripe, flavor: order.list[stripe].flavor }
      counts[stripe] += 1
    }

    // A stripe with no pieces stays short, however the press is packed.
    halves = counts.map(count => max(count.ceil_div(2), 1))
    lacks.push(Lack { all: verdict.fewest_right, short: halves.sum(), by_stripe: halves })
  }

  Scorecard { goals, lacks }
}

pub fn Scorecard.pack(edit self, cell: Cell, flavor: Flavor) {
  if edit @goals[cell] is some(goal) and goal.is_met != (goal.flavor == flavor) {
    goal.is_met = not goal.is_met
    gain = if goal.is_met { 1 } else { -1 }
    edit lack = @lacks[goal.stroke]
    before = copy lack.by_stripe[goal.stripe]
    lack.all -= gain
    lack.by_stripe[goal.stripe] -= gain
    lack.short += max(before - gain, 0) - max(before, 0)
    @right += gain
  }
}

// The worth of the best run of one stroke or more, if each fault in it costs `fine`. Unlike the
// good length, this rises bit by bit as a loading gets better.
pub fn Scorecard.score(self, fine: Int) -> Int {
  var ending_here = stroke_worth - fine * @lacks[0].faults(), best = ending_here
  for lack in @lacks[1..] {
    ending_here = max(ending_here, 0) + stroke_worth - fine * lack.faults()
    best = max(best, ending_here)
  }

  best + @right
}

// The number of strokes in the good length.
pub fn Scorecard.length(self) -> Int {
  var ending_here = 0, longest = 0
  for lack in @lacks {
    ending_here = if lack.faults() == 0 { ending_here + 1 } else { 0 }
    longest = max(longest, ending_here)
  }

  longest
}
