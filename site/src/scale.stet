// The kitchen scale, which turns counts of pieces into whole grams.
//
// Figures that were each rounded alone wouldn't add up. So the dough goes on the scale in one pile,
// a flavor at a time, and each figure is how far its pieces move the reading.
import ./dough { Flavor }
import ./sheet { Course, Layer }
import ./verdict { Tally }

pub const lightest = 500
pub const heaviest = 20_000

// All of the dough that's packed in the press, in grams.
pub type Weight = Int where lightest <= it <= heaviest

// A comma can only part the thousands, so that "750,5" isn't taken for 7,505.
pub fn parse_weight(text: Str) -> Weight? {
  weight = try Weight.of(try text.replace(",", "").bytes.parse_digits(10))
  if text.has(',') and text != weight.with_commas() { none } else { weight }
}

// A batch of this weight, whose `tallies` count its pieces.
pub data Scale { weight: Weight, tallies: List<Tally> }

fn Scale.pieces(self) -> Int { @tallies.sum(tally => tally.packed()) }

// The nearest gram to what this many pieces weigh.
fn Scale.reading(self, pieces: Int) -> Int {
  (2 * pieces * @weight + @pieces()).floor_div(2 * @pieces())
}

// The grams for some pieces of a flavor, which go on `after` that many others of it.
pub fn Scale.weigh(self, flavor: Flavor, pieces: Int, after: Int = 0) -> Int {
  below = after + @tallies.sum(it => if Int(it.flavor) < Int(flavor) { it.packed() } else { 0 })
  @reading(below + pieces) - @reading(below)
}

// The good dough goes on first, so its figure holds still while trimmings come out.
pub fn Scale.tallies_in_grams(self) -> List<Tally> {
  @tallies.map(tally => Tally {
    flavor: tally.flavor,
    good: @weigh(tally.flavor, tally.good),
    trimmed: @weigh(tally.flavor, tally.trimmed, after: tally.good),
    in_press: @weigh(tally.flavor, tally.in_press, after: tally.good + tally.trimmed),
  })
}

// A flavor's layers go on in the order that she loads them.
pub fn Scale.courses_in_grams(self, courses: [Course]) -> List<Course> {
  var weighed = List<Course>(), loaded = [0; Flavor.all.size]
  for course in courses {
    weighed.push(Course { ..course, layers: @layers_in_grams(course.layers, edit loaded) })
  }

  weighed
}

// `loaded` has the pieces of each flavor that have gone on so far.
fn Scale.layers_in_grams(self, layers: [Layer], edit loaded: [Int]) -> List<Layer> {
  var weighed = List<Layer>()
  for layer in layers {
    grams = @weigh(layer.flavor, layer.amount, after: loaded[Int(layer.flavor)])
    weighed.push(Layer { ..layer, amount: grams })
    loaded[Int(layer.flavor)] += layer.amount
  }

  weighed
}
