import random
import ./helpers { plain, pressed, pressed_recipe, striped }
import ./recipes { Recipe }

test "Tricolore is good from stroke 31 to 67 for its own stripes, and never for even ones" {
  set_time_limit(120s)
  batch = pressed_recipe(:tricolore)
  own = striped([(:spinach, 1), (:egg, 2), (:tomato, 2), (:egg, 2), (:spinach, 1)])
  expect Verdict.of(batch, own) == Verdict {
    good_length: Run { first: 31, last: 67 },
    tallies: [
      Tally { flavor: :egg, good: 1220, trimmed: 1685, in_press: 179 },
      Tally { flavor: :tomato, good: 572, trimmed: 875, in_press: 89 },
      Tally { flavor: :spinach, good: 576, trimmed: 704, in_press: 1412 },
    ],
  }

  // Strokes 28 and 29 are good too, but are trimmed.
  expect good_strokes(batch.ribbon.slices(), 88, own, batch.packing)[27..30] == [true, true, false]

  even =
    Verdict.of(batch, striped([(:spinach, 1), (:egg, 1), (:tomato, 1), (:egg, 1), (:spinach, 1)]))
  expect even.good_length is none
  expect even.tallies[0] == Tally { flavor: :egg, good: 0, trimmed: 2905, in_press: 179 }
}

test "60 pieces right aren't enough if a whole stripe is missing" {
  set_time_limit(120s)
  expect Verdict.of(pressed_recipe(:blank), striped([(:egg, 9), (:ink, 1), (:egg, 9)])) == Verdict {
    good_length: none,
    tallies: [Tally { flavor: :egg, good: 0, trimmed: 5632, in_press: 1680 }],
  }
}

// In stroke 5, no piece of any strand falls in the ink's stripe.
test "a stroke isn't good if a stripe is too thin to have a piece in it" {
  set_time_limit(120s)
  batch = pressed(helpers.comb(4), plain())
  expect Verdict.of(batch, striped([(:egg, 9), (:ink, 1), (:egg, 9)])) == Verdict {
    good_length: none,
    tallies: [Tally { flavor: :egg, good: 0, trimmed: 5632, in_press: 2528 }],
  }
}

// The ink stripe has the four pieces from 30 on.
fn is_good_without(wrong: [Int]) -> Bool {
  order = striped([(:egg, 9), (:ink, 1), (:egg, 9)])
  placed = List.filled_by(64, piece => Placing { piece, stripe: order.under(piece, 64) })
  var packing = Recipe.blank.setup().packing
  for piece in 30..34 { packing.dye(piece, :ink) }
  for piece in wrong { packing.dye(piece, :beet) }
  is_good(placed, order, packing)
}

test "a stroke needs 58 pieces right, and half of each stripe's" {
  expect is_good_without([0, 1, 2, 3, 4, 5]) and not is_good_without([0, 1, 2, 3, 4, 5, 63])
  expect is_good_without([30, 31]) and not is_good_without([30, 31, 32])
}

test "the good length is the longest run, and the earliest on a tie" {
  expect longest_run([]) is none and longest_run([false]) is none
  expect longest_run([true, false, true, true, false, true, true]) == Run { first: 3, last: 4 }
  expect longest_run([true, false, true, true]) == Run { first: 3, last: 4 }
}

// This goes by README.md's words, a piece at a time, and shares nothing with the code.
fn judged_by_hand(batch: Batch, order: Order) -> Verdict {
  var ruler = List<Int>(), are_good = List<Bool>()
  for position, stripe in order.list { ruler.grow_by(stripe.parts, position) }
  for pieces in batch.press.ribbon.chunks(64) {
    var right = [0; 7], wrong = [0; 7]
    for strand in batch.ribbon.strands {
      slice = strand.slices.first_where(it => pieces.has(it.pieces[0])) else continue
      for index, piece in slice.pieces {
        middle = (F64(index) + 0.5) * F64(ruler.size) / F64(slice.pieces.size)
        stripe = ruler[middle.floor().to_int_clamped()]
        is_right = batch.packing.at(piece).flavor == order.list[stripe].flavor
        if is_right { right[stripe] += 1 } else { wrong[stripe] += 1 }
      }
    }

    are_met = List.filled_by(order.list.size, k => right[k] + wrong[k] > 0 and right[k] >= wrong[k])
    are_good.push(right.sum() >= 58 and not are_met.has(false))
  }

  var best: Run? = none
  for length in 1..=are_good.size {
    for start in reverse 0..=are_good.size - length {
      if not are_good[start..start + length].has(false) {
        best = Run { first: start + 1, last: start + length }
      }
    }
  }

  var tallies = Flavor.all.map(flavor => Tally { flavor, good: 0, trimmed: 0, in_press: 0 })
  for piece in batch.press.cells.filter_map(it => it) {
    tallies[Int(batch.packing.at(piece).flavor)].in_press += 1
  }

  for k, piece in batch.press.ribbon {
    edit tally = tallies[Int(batch.packing.at(piece).flavor)]
    is_kept = best is some(run) and run.first <= k / 64 + 1 <= run.last
    if is_kept { tally.good += 1 } else { tally.trimmed += 1 }
  }

  Verdict {
    good_length: best,
    tallies: tallies.filter(it => it.good + it.trimmed + it.in_press > 0),
  }
}

// A maze has strands that some strokes add nothing to.
test "a ribbon that's nearly right is judged as it is by hand, whatever its openings" {
  set_time_limit(120s)
  die = [Recipe.blank.setup().die, Recipe.tagliatelle.setup().die, helpers.maze(0, 0.3)][each(0..3)]
  var batch = pressed(die, Recipe.race.setup().packing, 30)
  var rng = random.new(1), lengths = Set<Int>()
  for _ in 0..20 {
    order = helpers.random_order(edit rng)
    var packing = copy batch.packing
    for stroke in 1..=30 {
      for it in placings(batch.ribbon.slices(), stroke, order) {
        packing.dye(it.piece, order.list[it.stripe].flavor)
        if rng.chance(0.1) { packing.dye(it.piece, Flavor.all[rng.below(6)]) }
      }
    }

    expect batch.redye(packing)
    judged = Verdict.of(batch, order)
    expect judged == judged_by_hand(batch, order)
    lengths.add(judged.good_length?.length() else 0)
  }

  expect lengths.size > 4
}
