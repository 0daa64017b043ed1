import random
import ./helpers { pressed, striped }
import ./recipes { Recipe }

// Packs just what the sheet lists, and holds that to the limits on the way.
fn packed_by_hand(sheet: Sheet) -> Packing {
  var packing = Packing.by_cell(_ => Dough { flavor: :egg, firmness: :stiff }), last_column = 128
  var totals = [0; 6]
  stripes = sheet.order().list
  expect sheet.courses().size <= 6
  for course in sheet.courses() {
    expect course.last_column == last_column and course.first_column <= last_column - 7
    expect course.layers.size == stripes.size * sheet.die.openings().size
    last_column = course.first_column - 1

    var first_row = 1
    for k, layer in course.layers {
      expect layer.first_row == first_row and layer.last_row > first_row
      expect layer.flavor == stripes[k % stripes.size].flavor
      first_row = layer.last_row + 1

      var left = layer.pieces
      for column in course.first_column..=course.last_column {
        for row in layer.first_row..=layer.last_row {
          cell = grid.cell_at(column - 1, row - 1)
          if sheet.die.is_metal(cell) { continue }
          packing.put(cell, Dough { flavor: layer.flavor })
          left -= 1
        }
      }

      expect left == 0
      totals[Int(layer.flavor)] += layer.pieces
    }

    expect first_row == 65
  }

  expect last_column == 0
  expect sheet.tallies.map(tally => tally.packed()) == totals.filter(total => total > 0)
  packing
}

fn expect_truth(sheet: Sheet) {
  pushed = pressed(sheet.die, packed_by_hand(sheet))
  expect Verdict.of(pushed, sheet.order())
    == Verdict { good_length: sheet.good_length, tallies: sheet.tallies }

  run = sheet.good_length
  for stroke in pushed.press.ribbon[(run.first - 1) * 64..run.last * 64].chunks(64) {
    flavors = stroke.map(piece => pushed.packing.at(piece).flavor)
    expect sheet.order().list.all(stripe => flavors.has(stripe.flavor))
  }
}

test "on Tricolore's die, a sheet for three stripes has 7,312 pieces and 60 good strokes" {
  set_time_limit(120s)
  (order, die) = (striped([(:spinach, 1), (:egg, 1), (:tomato, 1)]), Recipe.tricolore.setup().die)
  sheet = Sheet.work_out(order, die)
  expect sheet.tallies.sum(tally => tally.packed()) == 7312 and sheet.good_length.length() >= 60
  expect_truth(sheet)
  expect Sheet.work_out(order, die) == sheet
  expect json.try_decode<Sheet>(json.encode(sheet)) == sheet
}

test "on Tagliatelle's die, all three strands get both stripes for 80 strokes" {
  set_time_limit(120s)
  sheet = Sheet.work_out(striped([(:beet, 1), (:saffron, 3)]), Recipe.tagliatelle.setup().die)
  expect sheet.tallies.sum(tally => tally.packed()) == 7600 and sheet.good_length.length() >= 80
  expect sheet.courses().all(course => course.layers.size == 6)
  expect_truth(sheet)

  (packing, run) = (sheet.setup().packing, sheet.good_length)
  ribbon = pressed(sheet.die, packing).ribbon
  expect ribbon.strands.size == 3 and ribbon.cuts(run.first, run.last).size == 6
  for strand in ribbon.strands {
    var lead = [0, 0]
    for stroke in run.first..=run.last {
      for it in verdict.placings([strand.slices], stroke, sheet.order()) {
        is_right = packing.at(it.piece).flavor == sheet.order().list[it.stripe].flavor
        lead[it.stripe] += if is_right { 1 } else { -2 }
      }
    }

    // Each stripe of this strand is over two thirds right.
    expect lead[0] > 0 and lead[1] > 0
  }
}

test "a sheet tells the truth and keeps to the limits, for any die and order" {
  set_time_limit(240s)
  var rng = random.new(each(1..=4)), sheets = 0
  for _ in 0..6 {
    top = F32(rng.below(30) * 2)
    die = match rng.below(3) {
      0 => Recipe.all[rng.below(7)].setup().die
      1 => helpers.slit(top, top + F32(2 + rng.below(10) * 2))
      else => helpers.maze(rng.below(99), 0.08)
    }

    sheet = Sheet.work_out(helpers.random_order(edit rng), die) catch _ { continue }
    expect_truth(sheet)
    sheets += 1
  }

  expect sheets >= 4
}

// Strands that are uneven grow and shrink, so a thin stripe has a piece in only some strokes.
test "a sheet's good length has some of a thin stripe all along, however the strands are divided" {
  set_time_limit(240s)
  var rng = random.new(each(1..=3)), sheets = 0
  for _ in 0..4 {
    divider = F32(21 + rng.below(12) * 2)
    die = Die.shaped(at => at.x > 120 and (at.y == divider or (at.y - 32).abs() > 16))
    (top, bottom) = (7 + rng.below(3), 7 + rng.below(3))
    order = striped([(:spinach, top), (:egg, 9), (:ink, 1), (:egg, 9), (:tomato, bottom)])
    sheet = Sheet.work_out(order, die) catch _ { continue }
    expect_truth(sheet)
    sheets += 1
  }

  expect sheets >= 2
}

fn alternating(count: Size) -> Order { striped(List.filled_by(count, k => (Flavor.all[k % 2], 1))) }

test "a sealed die is refused, and so are more layers than 16" {
  set_time_limit(120s)
  expect Sheet.work_out(alternating(2), helpers.slit(0, 0)) fails Refusal.no_opening
  expect Sheet.work_out(
    alternating(7),
    Recipe.tagliatelle.setup().die,
  ) fails Refusal.too_many_layers(21)
  expect Sheet.work_out(alternating(2), helpers.comb(9)) fails Refusal.too_many_layers(18)
  expect_truth(Sheet.work_out(alternating(2), helpers.comb(8)))
}

test "an order is refused if no loading with a good stroke is found" {
  set_time_limit(120s)
  channel_along_the_wall = Die.shaped(at => at.y > 2)
  expect Sheet.work_out(alternating(7), channel_along_the_wall) fails Refusal.no_good_stroke
}

test "an order is refused if a stripe is too thin for every stroke, and not if it's a bit wider" {
  set_time_limit(120s)
  sheet = Sheet.work_out(striped([(:egg, 9), (:ink, 1), (:egg, 9)]), helpers.divided())
  expect sheet.good_length == Run { first: 11, last: 65 }
  expect Sheet.work_out(helpers.thin_ink(), helpers.divided()) fails Refusal.too_thin
}
