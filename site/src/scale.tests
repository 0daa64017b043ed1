import random
import ./grid
import ./helpers
import ./recipes { Recipe }
import ./sheet { Sheet }

test "a weight is a whole number from 500 to 20,000, with or without its comma" {
  expect parse_weight("500") == 500 and parse_weight("20000") == 20_000
  expect parse_weight("14624") == 14_624 and parse_weight("14,624") == 14_624
}

test "anything else is refused" {
  out_of_range = ["499", "20001", "20,001", "0", "-800", "99999999999999999999"]
  malformed = ["750.5", "750,5", "1.000", "1,00,0", ",800", "1e3", "8 00", "lots", ""]
  for text in out_of_range { expect parse_weight(text) is none }
  for text in malformed { expect parse_weight(text) is none }
}

fn tally(flavor: Flavor, good: Int, trimmed: Int, in_press: Int) -> Tally {
  Tally { flavor, good, trimmed, in_press }
}

fn row(flavor: Flavor, good: Int, trimmed: Int, in_press: Int) -> TallyRow {
  TallyRow {
    flavor,
    good: in_grams(good),
    trimmed: in_grams(trimmed),
    in_press: in_grams(in_press),
    total: in_grams(good + trimmed + in_press),
  }
}

test "plain dough is 704 and 210 g of 914, and 770 and 230 g of 1,000" {
  tallies: List<Tally> = [tally(:egg, 0, 5632, 1680)]
  expect Scale { weight: 914, tallies }.tallies_in_grams() == [row(:egg, 0, 704, 210)]
  expect Scale { weight: 1000, tallies }.tallies_in_grams() == [row(:egg, 0, 770, 230)]
}

test "three equal figures make 1,000 g, though the nearest gram to each would make 999" {
  expect Scale { weight: 1000, tallies: [tally(:egg, 2400, 2400, 2400)] }.tallies_in_grams()
    == [row(:egg, 333, 334, 333)]

  thirds = Flavor.all[..3].map(flavor => tally(flavor, 0, 0, 2400))
  expect Scale { weight: 1000, tallies: thirds }.tallies_in_grams().map(it => it.in_press.number)
    == [333, 334, 333]
}

test "each figure is less than a gram out, and they add up" (weight: Weight, seed: u16) {
  var rng = random.new(seed), tallies = List<Tally>()
  for flavor in Flavor.all {
    if flavor != :beet and rng.below(3) == 0 { continue }
    tallies.push(tally(flavor, rng.below(2) * rng.below(450), rng.below(450), 1 + rng.below(450)))
  }

  weighed = Scale { weight, tallies }.tallies_in_grams()
  expect weighed.map(it => it.flavor) == tallies.map(it => it.flavor)
  expect weighed.all(
    it => it == row(it.flavor, it.good.number, it.trimmed.number, it.in_press.number)
  )
  expect weighed.sum(it => it.total.number) == weight

  piece = F64(weight) / F64(tallies.sum(it => it.packed()))
  counts = tallies.flat_map(it => [it.good, it.trimmed, it.in_press, it.packed()])
  for k, amount in weighed.flat_map(it => [it.good, it.trimmed, it.in_press, it.total]) {
    expect amount.unit == :grams and (F64(amount.number) - F64(counts[k]) * piece).abs() < 0.99999
  }
}

test "a sheet's layers are each less than a gram out, and add up to their flavor's total" {
  set_time_limit(120s)
  (die, list) = each(
    (Recipe.tagliatelle.setup().die, [Flavor.saffron, :beet, :saffron, :egg]),
    (helpers.comb(4), [Flavor.ink, :tomato, :spinach, :egg]),
  )
  sheet = Sheet.work_out(helpers.striped(list.map(flavor => (flavor, 1))), die)
  courses = sheet.courses()
  counted = courses.flat_map(course => course.layers)
  clear_cells = grid.cell_count - 4 * die.metal.count(is_metal => is_metal)
  for weight in 500..=20_000 by 39 {
    scale = Scale { weight, tallies: sheet.tallies }
    weighed = scale.courses_in_grams(courses).flat_map(course => course.layers)
    expect weighed.size == counted.size
    for k, layer in weighed {
      Layer { flavor, first_row, last_row, pieces } = counted[k]
      grams = layer.amount.number
      expect layer == LayerRow { flavor, first_row, last_row, amount: in_grams(grams) }
      expect (grams * clear_cells - pieces * weight).abs() < clear_cells
    }

    for whole in scale.tallies_in_grams() {
      layers = weighed.filter(it => it.flavor == whole.flavor)
      expect layers.sum(it => it.amount.number) == whole.total.number
    }
  }
}
