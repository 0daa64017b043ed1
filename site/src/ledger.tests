import random
import shading { vec2 }
import ./brush { Brush, Tool }
import ./dough { Dough, Firmness }
import ./dye { Stencil }
import ./helpers
import ./recipes { Recipe }

// This counts each piece where it's found, and takes the ribbon's from the table.
fn counted_by_hand(batch: Batch) -> Ledger {
  var accounts = Flavor.all.map(_ => Account { packed: 0, in_press: 0, in_ribbon: 0 })
  var displaced = 0, extruded = 0
  for cell, content in batch.press.cells {
    if batch.press.die.is_metal(cell) { continue }
    accounts[Int(batch.packing.at(cell).flavor)].packed += 1
    match content {
      some(piece) => accounts[Int(batch.packing.at(piece).flavor)].in_press += 1
      none => displaced += 1
    }
  }

  for strand in batch.ribbon.strands {
    for piece in strand.slices.flat_map(slice => slice.pieces) {
      accounts[Int(batch.packing.at(piece).flavor)].in_ribbon += 1
      extruded += 1
    }
  }

  lines = Flavor.all.map(flavor => Line { flavor, account: accounts[Int(flavor)] })
  Ledger { displaced, extruded, lines: lines.filter(line => line.account.packed > 0) }
}

// A sweep down the nozzle closes it, if the tool is metal.
table Site | x: F32 | y: F32 {
  barrel   | 60     | 20
  nozzle   | 124    | 20
  ribbon   | 132    | 20
  card     | 60     | 103
}

type Deed = sweep(Tool, Site, Dough) | stencil(Stencil) | cook(Recipe) | undo | repack | push

fn random_deed(edit rng: random.Rng) -> Deed {
  dough = Dough { flavor: Flavor.all[rng.below(6)], firmness: Firmness.all[rng.below(3)] }
  match rng.below(12) {
    0 => :stencil(Stencil.all[rng.below(4)])
    1 => :cook(Recipe.all[rng.below(7)])
    2 => :repack
    3 | 4 => :undo
    5 | 6 => :push
    7 | 8 => :sweep(:dye, Site.all[rng.below(4)], dough)
    else => :sweep(Tool.all[rng.below(5)], Site.all[rng.below(4)], dough)
  }
}

fn commands_for(deed: Deed) -> List<Command> {
  match deed {
    :sweep(tool, site, dough) => [
      :take_up(Brush { tool, dough }),
      :down(vec2(site.x, site.y)),
      :move(vec2(site.x, site.y + 12)),
      :up,
    ]
    :stencil(stencil) => [:stencil(stencil)]
    :cook(recipe) => [:cook(recipe)]
    :undo => [:undo]
    :repack => [:repack]
    :push => [:push(true)]
  }
}

fn expect_true_figures(deeds: [Deed]) {
  var counted = CountedWorld.new(World.new())
  for deed in deeds {
    // A stencil needs a finished ribbon.
    if deed is :stencil(_) and not counted.world.batch.is_finished() {
      counted.obey([:push(true)])
      counted.step(41)
    }

    counted.obey(commands_for(deed))
    expect counted.ledger == counted_by_hand(counted.world.batch)

    // A plunger that's drawing back takes the first of these to get there.
    counted.step(1)
    counted.step(0.6)
    expect counted.ledger == counted_by_hand(counted.world.batch)
  }

  // Whatever was dyed or undone on the way, packing as the card shows gives this ribbon again.
  batch = counted.world.batch
  again = helpers.pressed(batch.press.die, batch.packing, batch.press.travel)
  expect again.press.ribbon == batch.press.ribbon
  expect again.ribbon.strands.map(strand => strand.slices)
    == batch.ribbon.strands.map(strand => strand.slices)
}

// A run takes seconds, so these are a few long ones in place of hundreds of generated inputs.
test "the figures are those of the batch on the table, after commands at random" {
  set_time_limit(240s)
  var rng = random.new(each([1, 2, 3, 4, 5, 6])), deeds = List<Deed>()
  for _ in 0..30 { deeds.push(random_deed(edit rng)) }
  expect_true_figures(deeds)
}

test "the figures follow dye, undo, repacking and a closed die" {
  set_time_limit(120s)
  (ink, soft) = (Dough { flavor: :ink }, Dough { flavor: :beet, firmness: :soft })
  expect_true_figures([
    :sweep(:dye, :ribbon, ink),
    :undo,
    :stencil(:bars),
    :repack,
    :sweep(:pack, :card, soft),
    :sweep(:metal, :nozzle, ink),
    :push,
    :undo,
    :push,
    :sweep(:dye, :barrel, ink),
    :undo,
    :undo,
    :push,
  ])
}

test "commands and time reach the world that's counted" {
  var counted = CountedWorld.new(World.new())
  counted.obey([:cook(:race), :cook(:blank)])
  expect counted.ledger.extruded == 0 and counted.ledger.lines.map(line => line.flavor) == [:egg]

  counted.step(1)
  counted.step(1)
  expect counted.ledger.extruded == 3 * 64
}

test "the verdict follows the order, the plunger, dye and Undo" {
  set_time_limit(120s)
  order = helpers.striped([(:spinach, 1), (:egg, 2), (:tomato, 2), (:egg, 2), (:spinach, 1)])
  var counted = CountedWorld.new(World.new())
  counted.obey([:cook(:tricolore), :set_order(order)])
  expect counted.verdict is some(Verdict { good_length: none, .. })

  // The plunger draws back, and then gets to its 40th stroke.
  counted.step(1)
  counted.step(18)
  expect counted.verdict?.good_length == verdict.Run { first: 31, last: 40 }

  counted.obey([:take_up(Brush { tool: :dye, width: :broad }), :down(vec2(130, 32)), :up])
  expect counted.verdict?.good_length == verdict.Run { first: 31, last: 38 }
  counted.obey([:undo])
  expect counted.verdict?.good_length == verdict.Run { first: 31, last: 40 }
  counted.obey([:set_order(none)])
  expect counted.verdict is none
}
