// The dies, packings, orders and batches that several modules' tests share. The helpers for tests
// of the page are in page_helpers.tests.
import random
import shading
import ./batch { Batch }
import ./die { Die }
import ./dough { Dough, Firmness, Flavor, Packing }
import ./grid
import ./order { Order, Stripe }
import ./recipes { Recipe }

// ## Dies

// A flat plate with an opening in its middle.
pub fn plate(opening: F32) -> Die {
  Die.shaped(at => at.x > 110 and (at.y - 32).abs() > opening / 2)
}

// A flat plate from column 110 on, which is clear from row `top` to the row before `bottom`.
pub fn slit(top: F32, bottom: F32) -> Die {
  Die.shaped(at => at.x > 110 and not (top < at.y < bottom))
}

// Random blocks, which make islands, dead ends and openings that lead nowhere.
pub fn maze(seed: Int, density: F32) -> Die {
  Die.shaped(
    at => shading.random((at.x * 64 + at.y).to_int_clamped(0, 9999) + seed * 10_000) < density
  )
}

// Thin dividers part the whole height of the press into this many openings.
pub fn comb(openings: F32) -> Die {
  Die.shaped(at => at.x > 124 and at.y.floor_mod(64 / openings) < 2)
}

// Tricolore's die, with a divider that gives each of two strands 32 pieces of medium dough a
// stroke.
pub fn divided() -> Die {
  var divided = Recipe.tricolore.setup().die
  for block in 0..die.block_count {
    at = die.center_of(block)
    if at.x > 120 and 30 < at.y < 34 { divided.put(block, true) }
  }

  divided
}

// ## Packings

pub fn plain(firmness: Firmness = :medium) -> Packing {
  Packing.shaped(_ => Dough { flavor: :egg, firmness })
}

pub fn soft_over_stiff() -> Packing {
  Packing.shaped(at => Dough { flavor: :egg, firmness: if at.y < 32 { :soft } else { :stiff } })
}

// ## Orders

// An order, from each stripe's flavor and width.
pub fn striped(list: [(Flavor, Int)]) -> Order {
  Order.from_list(list.map(((flavor, parts)) => Stripe { flavor, parts }))
    else panic("a test's order keeps the rules")
}

pub fn random_order(edit rng: random.Rng) -> Order {
  var list = List<(Flavor, Int)>(), flavor = rng.below(6)
  for _ in 0..2 + rng.below(6) {
    flavor = (flavor + 1 + rng.below(5)) % 6
    list.push((Flavor.all[flavor], 1 + rng.below(9)))
  }

  striped(list)
}

// Across a strand of 32 pieces, no piece's middle is in the ink.
pub fn thin_ink() -> Order {
  striped([(:spinach, 9), (:egg, 9), (:ink, 1), (:egg, 9), (:tomato, 9)])
}

// ## Batches

// The plunger goes to the end of its travel, unless it's given a number of strokes.
pub fn pressed(die: Die, packing: Packing, strokes: Int = grid.stroke_count) -> Batch {
  var pressing = Batch.new(die, packing)
  for _ in 0..strokes * batch.ticks_per_stroke { pressing.tick() }
  pressing.show_ribbon(pressing.face())
  pressing
}

pub fn pressed_recipe(recipe: Recipe, strokes: Int = grid.stroke_count) -> Batch {
  setup = recipe.setup()
  pressed(setup.die, setup.packing, strokes)
}
