import ./batch { Batch }
import ./die { Die }
import ./helpers { plain, pressed, striped }
import ./recipes { Recipe }
import ./verdict { Verdict }

fn good_strokes(take batch: Batch, loading: Loading, order: Order) -> Int {
  expect batch.redye(loading.packing())
  Verdict.of(batch, order).good_length?.length() else 0
}

test "through Tricolore's die, three even stripes are good for 60 strokes, and five for 45" {
  set_time_limit(240s)
  batch = pressed(Recipe.tricolore.setup().die, plain())
  three = striped([(:spinach, 1), (:egg, 1), (:tomato, 1)])
  five = striped([(:spinach, 1), (:egg, 1), (:tomato, 1), (:egg, 1), (:spinach, 1)])
  expect good_strokes(batch, best_loading(batch.ribbon, three, three.layers(1)), three) >= 60
  expect good_strokes(batch, best_loading(batch.ribbon, five, five.layers(1)), five) >= 45
}

test "after any nudges, the scorecard is that of the loading, and agrees with the verdict" {
  set_time_limit(240s)
  die = [Recipe.blank.setup().die, Recipe.tagliatelle.setup().die][each(0, 1)]
  (batch, order) = (pressed(die, plain()), striped([(:egg, 3), (:ink, 2), (:egg, 4)]))
  blank = Scorecard.new(batch.ribbon.slices(), order)
  flat = Loading.flat(order.layers(die.openings().size), shares(batch.ribbon, order))
  var trial = Trial.new(flat, blank), rng = random.new(2)
  var lengths = Set<Int>()
  for _ in 0..20 {
    for _ in 0..150 { _ = trial.try_nudge(edit rng, 10) }
    is_up_to_date = trial == Trial.new(trial.loading, blank)
    expect is_up_to_date
    expect trial.card.length() == good_strokes(batch, trial.loading, order)
    lengths.add(trial.card.length())
  }

  expect lengths.size > 2
}

test "the search makes for the few strokes in which a thin stripe has a piece" {
  set_time_limit(120s)
  die = Die.shaped(at => at.x > 120 and (at.y == 31 or (at.y - 32).abs() > 16))
  batch = pressed(die, plain())
  order = helpers.thin_ink()
  found = best_loading(batch.ribbon, order, order.layers(2))
  length = good_strokes(batch, found, order)
  card = Trial.new(found, Scorecard.new(batch.ribbon.slices(), order)).card
  expect length > 0 and card.length() == length
}
