// Judges a ribbon against an order: which strokes are good, where to cut, and what that leaves of
// each flavor.
import json { Json }
import ./account
import ./batch { Batch }
import ./die { Die }
import ./dough { Flavor, Packing }
import ./grid
import ./order { Order }
import ./press { Piece, Press }
import ./strand { Slice }

// A good stroke has at least this many of its pieces right.
pub const fewest_right = 58

// This goes up whenever the rule for a good stroke changes, since sheets are saved with a promise.
pub const rule = 2

// The strokes from `first` to `last`, which are counted from 1.
pub data Run { first: Int, last: Int } where 1 <= first <= last
Run is Json

pub fn Run.length(self) -> Int { @last - @first + 1 }

// Where a flavor's dough is, in pieces.
pub data Tally { key flavor: Flavor, good: Int, trimmed: Int, in_press: Int }
Tally is Json

// There's a tally for each flavor that was packed.
pub data Verdict { good_length: Run?, tallies: List<Tally> }
Verdict is Json

pub fn Verdict.of(batch: Batch, order: Order) -> Verdict {
  claim result.is_true_of(batch, order)

  // She's never told to keep a stroke that lacks one of her stripes.
  claim if result.good_length is some(run) {
    every stroke in run.first..=run.last {
      shows_every_stripe(placings(batch.ribbon.slices(), stroke, order), order, batch.packing)
    }
  }

  (press, packing) = (batch.press, batch.packing)
  good_length = longest_run(good_strokes(batch.ribbon.slices(), press.travel, order, packing))
  tallies = Flavor.all.map(flavor => Tally.of(flavor, good_length, press, packing))
  Verdict {
    good_length,
    tallies: tallies.filter(tally => tally.good + tally.trimmed + tally.in_press > 0),
  }
}

// The good length is this ribbon's, and each flavor that was packed has a true tally.
pub spec fn Verdict.is_true_of(self, batch: Batch, order: Order) -> Bool {
  (press, packing) = (batch.press, batch.packing)
  @good_length == longest_run(good_strokes(batch.ribbon.slices(), press.travel, order, packing))
    and @tallies.all(tally => tally.is_true(@good_length, press.ribbon, press.die, packing))
    and @tallies.map(tally => tally.flavor)
      == Flavor.all.filter(flavor => account.packed_count(flavor, press.die, packing) > 0)
}

// ## Good strokes

// A piece on the ribbon, and the position of the stripe that it belongs to.
pub data Placing { piece: Piece, stripe: Size }

// The pieces that one stroke added to all of the strands.
pub fn placings(slices: [List<Slice>], stroke: Int, order: Order) -> List<Placing> {
  var placed = List<Placing>()
  for of_strand in slices {
    slice = of_strand.first_where(it => it.stroke == stroke) else continue
    for index, piece in slice.pieces {
      placed.push(Placing { piece, stripe: order.under(index, slice.pieces.size) })
    }
  }

  placed
}

// Each stripe has a piece of its own flavor, in its own place.
spec fn shows_every_stripe(placed: [Placing], order: Order, packing: Packing) -> Bool {
  every position, stripe in order.list {
    placed.any(it => it.stripe == position and packing.at(it.piece).flavor == stripe.flavor)
  }
}

// Whether each stripe has a piece, of any flavor. A thin one may fall between the pieces.
pub fn has_room(placed: [Placing], order: Order) -> Bool {
  every stripe in 0..order.list.size { placed.any(it => it.stripe == stripe) }
}

fn is_good(placed: [Placing], order: Order, packing: Packing) -> Bool {
  claim if result { shows_every_stripe(placed, order, packing) }

  right = placed.filter(it => packing.at(it.piece).flavor == order.list[it.stripe].flavor)
  for stripe in 0..order.list.size {
    if right.count(it => it.stripe == stripe) * 2 < placed.count(it => it.stripe == stripe) {
      return false
    }
  }

  right.size >= fewest_right and has_room(placed, order)
}

fn good_strokes(slices: [List<Slice>], count: Size, order: Order, packing: Packing) -> List<Bool> {
  claim result.size == count

  List.filled_by(count, k => is_good(placings(slices, k + 1, order), order, packing))
}

// ## The good length

spec fn are_all_good(are_good: [Bool], first: Int, last: Int) -> Bool {
  1 <= first <= last <= are_good.size and every k in first - 1..last { are_good[k] }
}

// Among the first `count` strokes, no good run is longer, and none that's as long comes earlier.
spec fn is_best(run: Run, are_good: [Bool], count: Int) -> Bool {
  run.last <= count and are_all_good(are_good, run.first, run.last) and every last in 1..=count {
    every first in 1..=last {
      if are_all_good(are_good, first, last) {
        last - first < run.last - run.first
          or (last - first == run.last - run.first and run.first <= first)
      }
    }
  }
}

fn longest_run(are_good: [Bool]) -> Run? {
  claim (result is none) == not are_good.has(true)
  claim if result is some(run) { is_best(run, are_good, are_good.size) }

  var longest: Run? = none, first = 1
  for index, is_stroke_good in are_good {
    invariant 1 <= first <= index + 1 and (first == 1 or not are_good[first - 2])
    invariant every k in first - 1..index { are_good[k] }

    stroke = index + 1
    if not is_stroke_good {
      first = stroke + 1
    } else if stroke - first + 1 > (longest?.length() else 0) {
      longest = Run { first, last: stroke }
    }
  }

  longest
}

// ## Each flavor's figures

// Of the pieces that are `out`, those in the good length are good and the rest are trimmed. With
// those in the press, they add up to what was packed.
pub spec fn Tally.is_true(
  self,
  good_length: Run?,
  out: [Piece],
  die: Die,
  packing: Packing,
) -> Bool {
  kept = if good_length is some(run) { out[(run.first - 1) * 64..run.last * 64] } else { out[..0] }
  @good == kept.count(piece => packing.at(piece).flavor == @flavor)
    and @good + @trimmed == out.count(piece => packing.at(piece).flavor == @flavor)
    and @good + @trimmed + @in_press == account.packed_count(@flavor, die, packing)
}

fn Tally.of(flavor: Flavor, good_length: Run?, press: Press, packing: Packing) -> Tally {
  require (good_length?.last else 0) <= press.travel
  claim result.flavor == flavor and result.is_true(good_length, press.ribbon, press.die, packing)

  from = ((good_length?.first else 1) - 1) * grid.rows
  to = (good_length?.last else 0) * grid.rows
  good = press.ribbon[from..to].count(piece => packing.at(piece).flavor == flavor)
  whole = account.of(flavor, press, packing)
  Tally { flavor, good, trimmed: whole.in_ribbon - good, in_press: whole.in_press }
}

pub fn Tally.packed(self) -> Int { @good + @trimmed + @in_press }
