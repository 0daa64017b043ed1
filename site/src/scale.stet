// The kitchen scale, which turns counts of pieces into whole grams.
//
// Figures that were each rounded alone wouldn't add up. So the dough goes on the scale in one pile,
// a flavor at a time, and each figure is how far its pieces move the reading.
import ./amounts { Amount, CourseRows, LayerRow, TallyRow, in_grams }
import ./dough { Flavor }
import ./sheet { Course, Layer }
import ./verdict { Tally }

pub const lightest = 500
pub const heaviest = 20_000

// All of the dough that's packed in the press, in grams.
pub type Weight = Int where lightest <= it <= heaviest

// A comma can only part the thousands, so that "750,5" isn't taken for 7,505.
pub fn parse_weight(text: Str) -> Weight? {
  weight = try Weight.of(try text.replace(",", "").bytes.parse_digits(10))
  if text.has(',') and text != weight.with_commas() { none } else { weight }
}

// A batch of this weight, whose `tallies` count its pieces.
pub data Scale { weight: Weight, tallies: List<Tally> }

fn Scale.pieces(self) -> Int { @tallies.sum(tally => tally.packed()) }

spec fn whole_of(tally: Tally) -> Int { tally.good + tally.trimmed + tally.in_press }

// The pieces of the flavors that go on before this one.
spec fn Scale.pieces_under(self, flavor: Flavor) -> Int {
  @tallies.sum(tally => if Int(tally.flavor) < Int(flavor) { whole_of(tally) } else { 0 })
}

// Every piece weighs the same, and `grams` is less than a gram from what this many weigh.
spec fn Scale.is_near(self, grams: Int, pieces: Int) -> Bool {
  -@pieces() < grams * @pieces() - pieces * @weight < @pieces()
}

spec fn Scale.is_weight_of(self, amount: Amount, pieces: Int) -> Bool {
  amount.unit == :grams and @is_near(amount.number, pieces)
}

spec fn Scale.nearest_gram(self, pieces: Int) -> Int {
  (2 * pieces * @weight + @pieces()).floor_div(2 * @pieces())
}

// What this many pieces of a flavor come to, however they're split into figures.
spec fn Scale.total(self, flavor: Flavor, pieces: Int) -> Int {
  @nearest_gram(@pieces_under(flavor) + pieces) - @nearest_gram(@pieces_under(flavor))
}

fn Scale.reading(self, pieces: Int) -> Int {
  require @pieces() > 0
  claim result == @nearest_gram(pieces)

  (2 * pieces * @weight + @pieces()).floor_div(2 * @pieces())
}

// The grams for some pieces of a flavor, which go on `after` that many others of it.
fn Scale.weigh(self, flavor: Flavor, pieces: Int, after: Int = 0) -> Int {
  require @pieces() > 0
  claim @is_near(result, pieces)
  claim result == @total(flavor, after + pieces) - @total(flavor, after)

  // She's never told to weigh out less than nothing, or any dough for a layer that's all metal.
  claim if pieces >= 0 { result >= 0 }
  claim if pieces == 0 { result == 0 }

  under = after + @tallies.sum(it => if Int(it.flavor) < Int(flavor) { it.packed() } else { 0 })
  @reading(under + pieces) - @reading(under)
}

// ## Each flavor's figures

// No flavor is listed twice or out of turn.
spec fn is_by_flavor(tallies: [Tally]) -> Bool {
  every later in 0..tallies.size {
    every earlier in 0..later { Int(tallies[earlier].flavor) < Int(tallies[later].flavor) }
  }
}

// The good dough goes on first, so its figure holds still while trimmings come out.
pub fn Scale.tallies_in_grams(self) -> List<TallyRow> {
  require @pieces() > 0
  claim result.size == @tallies.size and every k, counted in @tallies {
    result[k].flavor == counted.flavor
      and @is_weight_of(result[k].good, counted.good)
      and @is_weight_of(result[k].trimmed, counted.trimmed)
      and @is_weight_of(result[k].in_press, counted.in_press)
      and @is_weight_of(result[k].total, counted.packed())
  }

  // A flavor's figures make its total, and the totals make the batch's weight.
  claim every k, counted in @tallies {
    row = result[k]
    row.good.number + row.trimmed.number + row.in_press.number == row.total.number
      and row.total.number == @total(counted.flavor, counted.packed())
  }

  claim if is_by_flavor(@tallies) { result.sum(row => row.total.number) == @weight }

  weighed = @tallies.map(tally => TallyRow {
    flavor: tally.flavor,
    good: in_grams(@weigh(tally.flavor, tally.good)),
    trimmed: in_grams(@weigh(tally.flavor, tally.trimmed, after: tally.good)),
    in_press: in_grams(@weigh(tally.flavor, tally.in_press, after: tally.good + tally.trimmed)),
    total: in_grams(@weigh(tally.flavor, tally.packed())),
  })

  prove @tallies.sum(whole_of) == @pieces()
  proof if is_by_flavor(@tallies) { totals_add_up(self, weighed, weighed.size) }
  weighed
}

// Each flavor starts at the reading where the one before it ended.
proof fn totals_add_up(scale: Scale, weighed: [TallyRow], count: Int) {
  require scale.pieces() > 0 and is_by_flavor(scale.tallies)
  require 0 <= count <= weighed.size and weighed.size == scale.tallies.size
  require every k, counted in scale.tallies {
    weighed[k].total.number == scale.total(counted.flavor, whole_of(counted))
  }

  claim weighed[..count].sum(row => row.total.number)
    == scale.nearest_gram(scale.tallies[..count].sum(whole_of))

  if count > 0 {
    totals_add_up(scale, weighed, count - 1)
    prove scale.pieces_under(scale.tallies[count - 1].flavor)
      == scale.tallies[..count - 1].sum(whole_of)
  }
}

// ## A sheet's layers

// These are the `counted` layers, with nothing changed but that each amount is in grams.
spec fn Scale.are_weighed(self, weighed: [LayerRow], counted: [Layer]) -> Bool {
  weighed.size == counted.size and every k, row in weighed {
    row.flavor == counted[k].flavor
      and row.first_row == counted[k].first_row
      and row.last_row == counted[k].last_row
      and @is_weight_of(row.amount, counted[k].pieces)
  }
}

spec fn pieces_of(flavor: Flavor, layers: [Layer]) -> Int {
  layers.sum(layer => if layer.flavor == flavor { layer.pieces } else { 0 })
}

spec fn grams_of(flavor: Flavor, rows: [LayerRow]) -> Int {
  rows.sum(row => if row.flavor == flavor { row.amount.number } else { 0 })
}

// A flavor's layers go on in the order that she loads them.
pub fn Scale.courses_in_grams(self, courses: [Course]) -> List<CourseRows> {
  require @pieces() > 0
  claim result.size == courses.size and every k, course in result {
    course.first_column == courses[k].first_column
      and course.last_column == courses[k].last_column
      and @are_weighed(course.layers, courses[k].layers)
  }

  // A flavor's layers make the same total as a tally of as many pieces.
  claim every flavor: Flavor {
    result.sum(course => grams_of(flavor, course.layers))
      == @total(flavor, courses.sum(course => pieces_of(flavor, course.layers)))
  }

  var weighed = List<CourseRows>(), loaded = [0; Flavor.all.size]
  for k, course in courses {
    invariant every flavor: Flavor {
      loaded[Int(flavor)] == courses[..k].sum(it => pieces_of(flavor, it.layers))
        and weighed.sum(it => grams_of(flavor, it.layers)) == @total(flavor, loaded[Int(flavor)])
    }

    weighed.push(CourseRows {
      first_column: course.first_column,
      last_column: course.last_column,
      layers: @layers_in_grams(course.layers, edit loaded),
    })
  }

  weighed
}

// `loaded` has the pieces of each flavor that have gone on so far.
fn Scale.layers_in_grams(self, layers: [Layer], edit loaded: [Int]) -> List<LayerRow> {
  require @pieces() > 0 and loaded.size == Flavor.all.size
  claim @are_weighed(result, layers)
  claim every flavor: Flavor {
    (before, after) = ((old loaded)[Int(flavor)], loaded[Int(flavor)])
    after == before + pieces_of(flavor, layers)
      and grams_of(flavor, result) == @total(flavor, after) - @total(flavor, before)
  }

  var weighed = List<LayerRow>()
  for k, layer in layers {
    invariant every flavor: Flavor {
      (before, after) = ((old loaded)[Int(flavor)], loaded[Int(flavor)])
      after == before + pieces_of(flavor, layers[..k])
        and grams_of(flavor, weighed) == @total(flavor, after) - @total(flavor, before)
    }

    grams = @weigh(layer.flavor, layer.pieces, after: loaded[Int(layer.flavor)])
    weighed.push(layer.row_with(in_grams(grams)))
    loaded[Int(layer.flavor)] += layer.pieces
  }

  weighed
}
