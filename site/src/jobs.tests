import shading { vec2 }
import ./brush { Brush, Tool }
import ./command { Command }
import ./helpers { striped }
import ./recipes { Recipe }
import ./verdict { Verdict }
import ./world_helpers { ask, flag, ordered, push, work_out }

fn dab(tool: Tool) -> List<Command> { [:take_up(Brush { tool }), :down(vec2(110, 13)), :up] }

test "working it out repacks in medium dough, gives what it promised, and is one step of Undo" {
  set_time_limit(120s)
  recipe = each(Recipe.race, Recipe.tricolore)
  var counted = ordered(recipe)
  push(edit counted, 3)
  work_out(edit counted)
  promised = counted.sheet else panic("it was worked out")
  expect counted.world.batch.packing.doughs.all(dough => dough.firmness == :medium)
  expect counted.ledger.extruded == 0 and not counted.world.motion.is_pushing

  push(edit counted, 41)
  expect counted.verdict == Verdict { good_length: promised.good_length, tallies: promised.tallies }
  expect counted.sheet == promised

  // A second time only starts the batch again.
  work_out(edit counted)
  expect counted.ledger.extruded == 0
  counted.obey([:undo])
  is_back = counted.world.batch.packing == recipe.setup().packing
  expect is_back and counted.sheet is none and counted.world.order == flag()
  counted.obey([:redo])
  expect counted.sheet == promised
}

fn changes() -> List<List<Command>> {
  [
    dab(:pack),
    dab(:dye),
    dab(:metal),
    dab(:carve),
    [:cook(:blank)],
    [:set_order(none)],
    [:set_order(striped([(:spinach, 2), (:egg, 2), (:tomato, 2)]))],
  ]
}

test "any change to the order, packing or die takes the sheet away, until it's undone" {
  set_time_limit(120s)
  var counted = ordered(:tricolore)
  work_out(edit counted)
  promised = counted.sheet else panic("it was worked out")
  for change in changes() {
    counted.obey(change)
    expect counted.sheet is none
    counted.obey([:undo])
    expect counted.sheet == promised
  }
}

test "any such change abandons the work, even if it's undone, and nothing else does" {
  set_time_limit(120s)
  var counted = ordered(:tricolore)
  answer = ask(edit counted).answer()
  for change in changes() {
    job = ask(edit counted)
    counted.obey(change + [:undo, :answer(job, answer)])
    expect counted.world.jobs.state == :idle and counted.world.source == :recipe(:tricolore)
  }

  job = ask(edit counted)
  counted.obey(dab(:trace) + [:repack, :set_order(flag()), :work_out])
  push(edit counted, 3)
  counted.obey([:answer(job, answer)])
  expect counted.sheet is not none
}

test "a late answer to abandoned work isn't taken for the answer to the next" {
  var counted = ordered(:tricolore)
  first = ask(edit counted)
  counted.obey([:cook(:tagliatelle)])
  second = ask(edit counted)
  counted.obey([:answer(first, :refusal(:no_good_stroke))])
  expect counted.world.jobs.state == :busy(second)
}

test "a refusal changes nothing, and adds no step to Undo" {
  var counted = ordered(:race)
  counted.obey([:take_up(Brush { tool: :metal }), :down(vec2(124, 10)), :move(vec2(124, 32)), :up])
  edition = counted.world.edition
  work_out(edit counted)
  expect counted.world.jobs.state == :refused(:no_opening)
  expect counted.sheet is none and counted.world.edition == edition

  counted.obey([:undo])
  expect not counted.world.batch.is_blocked() and counted.world.jobs.state == :idle
}
