import random
import shading { vec2 }
import ./brush { Brush, Tool, Width }
import ./dough { Dough, Firmness, Flavor }
import ./grid
import ./helpers { striped }
import ./ledger { CountedWorld }
import ./recipes { Recipe }
import ./verdict { Verdict }
import ./world { Order, World }

fn flag() -> Stripes { striped([(:spinach, 1), (:egg, 1), (:tomato, 1)]) }

fn ordered(recipe: Recipe) -> CountedWorld {
  var counted = CountedWorld.new(World.new())
  counted.obey([:cook(recipe), :want(flag())])
  counted
}

fn ask(edit counted: CountedWorld) -> Job {
  counted.obey([:work_out])
  :busy(job) = counted.world.work else panic("there's an order to work out")
  job
}

fn work_out(edit counted: CountedWorld) {
  job = ask(edit counted)
  counted.obey([:answer(job, job.answer())])
}

// The plunger takes the first second to draw back.
fn push(edit counted: CountedWorld, seconds: F32) {
  counted.obey([:push(true)])
  counted.step(1)
  counted.step(seconds)
}

fn dab(tool: Tool) -> List<Order> { [:take_up(Brush { tool }), :down(vec2(110, 13)), :up] }

test "working it out repacks in medium dough, gives what it promised, and is one step of Undo" {
  set_time_limit(120s)
  recipe = each(Recipe.race, Recipe.tricolore)
  var counted = ordered(recipe)
  push(edit counted, 3)
  work_out(edit counted)
  promised = counted.sheet else panic("it was worked out")
  expect counted.world.batch.packing.doughs.all(dough => dough.firmness == :medium)
  expect counted.ledger.extruded == 0 and not counted.world.is_pushing

  push(edit counted, 41)
  expect counted.verdict == Verdict { good_length: promised.good_length, tallies: promised.tallies }
  expect counted.sheet == promised

  // A second time only starts the batch again.
  work_out(edit counted)
  expect counted.ledger.extruded == 0
  counted.obey([:undo])
  is_back = counted.world.batch.packing == recipe.setup().packing
  expect is_back and counted.sheet is none and counted.world.stripes == flag()
  counted.obey([:redo])
  expect counted.sheet == promised
}

fn changes() -> List<List<Order>> {
  [
    dab(:pack),
    dab(:dye),
    dab(:metal),
    dab(:carve),
    [:cook(:blank)],
    [:want(none)],
    [:want(striped([(:spinach, 2), (:egg, 2), (:tomato, 2)]))],
  ]
}

test "any change to the order, packing or die takes the sheet away, until it's undone" {
  set_time_limit(120s)
  var counted = ordered(:tricolore)
  work_out(edit counted)
  promised = counted.sheet else panic("it was worked out")
  for change in changes() {
    counted.obey(change)
    expect counted.sheet is none
    counted.obey([:undo])
    expect counted.sheet == promised
  }
}

test "any such change abandons the work, even if it's undone, and nothing else does" {
  set_time_limit(120s)
  var counted = ordered(:tricolore)
  answer = ask(edit counted).answer()
  for change in changes() {
    job = ask(edit counted)
    counted.obey(change + [:undo, :answer(job, answer)])
    expect counted.world.work == :idle and counted.world.source == :recipe(:tricolore)
  }

  job = ask(edit counted)
  counted.obey(dab(:trace) + [:repack, :want(flag()), :work_out])
  push(edit counted, 3)
  counted.obey([:answer(job, answer)])
  expect counted.sheet is not none
}

test "a late answer to abandoned work isn't taken for the answer to the next" {
  var counted = ordered(:tricolore)
  first = ask(edit counted)
  counted.obey([:cook(:tagliatelle)])
  second = ask(edit counted)
  counted.obey([:answer(first, :refusal(:no_good_stroke))])
  expect counted.world.work == :busy(second)
}

test "a refusal changes nothing, and adds no step to Undo" {
  var counted = ordered(:race)
  counted.obey([:take_up(Brush { tool: :metal }), :down(vec2(124, 10)), :move(vec2(124, 32)), :up])
  edition = counted.world.edition
  work_out(edit counted)
  expect counted.world.work == :refused(:no_opening)
  expect counted.sheet is none and counted.world.edition == edition

  counted.obey([:undo])
  expect not counted.world.batch.is_blocked() and counted.world.work == :idle
}

// What she could find in the press, cell by cell.
fn pieces_in(world: World) -> List<Dough?> {
  List.filled_by(grid.cell_count, cell => {
    if world.batch.press.die.is_metal(cell) { none } else { some(world.batch.packing.at(cell)) }
  })
}

// All that a change could cost her.
fn is_untouched(now: World, was: World) -> Bool {
  (now.batch.press, now.batch.packing) == (was.batch.press, was.batch.packing)
    and (now.is_pushing, now.source, now.work) == (was.is_pushing, was.source, was.work)
    and (now.shown_sheet(), now.made, now.saves) == (was.shown_sheet(), was.made, was.saves)
    and (now.can_undo(), now.can_redo()) == (was.can_undo(), was.can_redo())
}

test "until any sweep of Pack or Dye changes a piece, it costs nothing, and then it's one step" {
  set_time_limit(240s)
  var counted = ordered(each(Recipe.tricolore, Recipe.harlequin))
  if each(false, true) { work_out(edit counted) }
  push(edit counted, 2)

  // There's a step to redo, and work under way.
  counted.obey([:want(none), :undo, :work_out])
  var rng = random.new(1), idle_moves = 0, changes = 0
  for _ in 0..80 {
    var world = copy counted.world, has_changed = false
    world.obey(:take_up(Brush {
      tool: [Tool.pack, :dye][rng.below(2)],
      dough: Dough { flavor: Flavor.all[rng.below(6)], firmness: Firmness.all[rng.below(3)] },
      width: Width.all[rng.below(3)],
    }))

    card = F32(83 * rng.below(2))
    for move in 0..4 {
      at = vec2(F32(112 + rng.below(16)), F32(rng.below(16)) + card)
      world.obey(if move == 0 { :down(at) } else { :move(at) })
      if pieces_in(world) != pieces_in(counted.world) { has_changed = true }
      expect is_untouched(world, counted.world) != has_changed
      if not has_changed { idle_moves += 1 }
    }

    if not has_changed { continue }
    world.obey(:undo)
    is_back = world.batch.packing == counted.world.batch.packing
    expect is_back and world.source == counted.world.source
    changes += 1
  }

  expect idle_moves > 30 and changes > 10
}

test "a sweep that changes a piece goes under the metal too, whichever end it starts from" {
  tool = each(Tool.pack, Tool.dye)
  places = [vec2(124, 88), vec2(118, 88), vec2(60, 88), vec2(112, 88), vec2(124, 88)]
  var world = ordered(:tricolore).world
  world.obey(:take_up(Brush { tool }))
  for order in [Order.down(vec2(126, 100)), :up] { world.obey(order) }
  for k, at in each(places[..3], places[2..]) {
    world.obey(if k == 0 { :down(at) } else { :move(at) })
  }

  expect world.batch.packing.at(grid.cell_at(124, 5)).flavor == :beet

  // The dab before it changed no piece, and left nothing behind.
  expect world.batch.packing.at(grid.cell_at(126, 17)).flavor == :egg
}
