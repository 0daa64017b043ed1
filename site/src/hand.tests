import random
import shading { vec2 }
import ./brush { Tool, Width }
import ./command { Command }
import ./dough { Dough, Firmness, Flavor }
import ./recipes { Recipe }
import ./world { World }
import ./world_helpers { ordered, push, run, sweep, work_out }

test "a touch pins a piece, which hovering doesn't, and a touch on the bare table lets it go" {
  var world = World.new()
  world.obey(:move(vec2(132, 32)))
  hovered = world.traced()
  run(edit world, 1)
  expect hovered is not none and world.traced() != hovered

  world.obey(:down(vec2(132, 32)))
  world.obey(:up)
  pinned = world.traced()
  world.obey(:leave)
  run(edit world, 1)
  expect pinned is not none and world.traced() == pinned

  world.obey(:down(vec2(280, 0)))
  expect world.traced() is none
}

test "drawing on the card repacks the press, and one undo takes back the whole sweep" {
  var world = World.new()
  before = world.batch.setup()
  world.obey(:take_up(Brush { tool: :pack, dough: Dough { flavor: :ink } }))
  sweep(edit world, vec2(10, 83 + 20), vec2(60, 83 + 20))
  expect world.batch.packing.at(grid.cell_at(55, 20)).flavor == :ink
  expect world.batch.press.travel == 0 and not world.motion.is_pushing

  world.obey(:undo)
  expect world.batch.setup() == before and not world.history.can_undo()
}

test "a sweep that changes nothing leaves the batch running" {
  var world = World.new()
  world.obey(:take_up(Brush { tool: :metal }))
  sweep(edit world, vec2(10, 20), vec2(60, 20))
  expect world.batch.press.travel > 0 and world.motion.is_pushing and not world.history.can_undo()
}

test "dyeing, and undoing that, leave the batch running" {
  var world = World.new()
  before = world.batch.setup()
  world.obey(:take_up(Brush { tool: :dye, dough: Dough { flavor: :ink } }))
  sweep(edit world, vec2(132, 26), vec2(132, 38))
  expect world.batch.setup() != before and world.batch.press.travel > 30 and world.motion.is_pushing

  world.obey(:undo)
  expect world.batch.setup() == before and world.batch.press.travel > 30 and world.motion.is_pushing
}

// ## Sweeps over metal

// What she could find in the press, cell by cell.
fn pieces_in(world: World) -> List<Dough?> {
  List.filled_by(grid.cell_count, cell => {
    if world.batch.press.die.is_metal(cell) { none } else { some(world.batch.packing.at(cell)) }
  })
}

// All that a change could cost her.
fn is_untouched(now: World, was: World) -> Bool {
  (now.batch.press, now.batch.packing) == (was.batch.press, was.batch.packing)
    and (now.motion.is_pushing, now.source, now.jobs.state)
      == (was.motion.is_pushing, was.source, was.jobs.state)
    and (now.shown_sheet(), now.history.saved, now.history.saves)
      == (was.shown_sheet(), was.history.saved, was.history.saves)
    and (now.history.can_undo(), now.history.can_redo())
      == (was.history.can_undo(), was.history.can_redo())
}

test "until any sweep of Pack or Dye changes a piece, it costs nothing, and then it's one step" {
  set_time_limit(240s)
  var counted = ordered(each(Recipe.tricolore, Recipe.harlequin))
  if each(false, true) { work_out(edit counted) }
  push(edit counted, 2)

  // There's a step to redo, and work under way.
  counted.obey([:set_order(none), :undo, :work_out])
  var rng = random.new(1), idle_moves = 0, changes = 0
  for _ in 0..80 {
    var world = copy counted.world, has_changed = false
    world.obey(:take_up(Brush {
      tool: [Tool.pack, :dye][rng.below(2)],
      dough: Dough { flavor: Flavor.all[rng.below(6)], firmness: Firmness.all[rng.below(3)] },
      width: Width.all[rng.below(3)],
    }))

    card = F32(83 * rng.below(2))
    for move in 0..4 {
      at = vec2(F32(112 + rng.below(16)), F32(rng.below(16)) + card)
      world.obey(if move == 0 { :down(at) } else { :move(at) })
      if pieces_in(world) != pieces_in(counted.world) { has_changed = true }
      expect is_untouched(world, counted.world) != has_changed
      if not has_changed { idle_moves += 1 }
    }

    if not has_changed { continue }
    world.obey(:undo)
    is_back = world.batch.packing == counted.world.batch.packing
    expect is_back and world.source == counted.world.source
    changes += 1
  }

  expect idle_moves > 30 and changes > 10
}

test "a sweep that changes a piece goes under the metal too, whichever end it starts from" {
  tool = each(Tool.pack, Tool.dye)
  places = [vec2(124, 88), vec2(118, 88), vec2(60, 88), vec2(112, 88), vec2(124, 88)]
  var world = ordered(:tricolore).world
  world.obey(:take_up(Brush { tool }))
  for command in [Command.down(vec2(126, 100)), :up] { world.obey(command) }
  for k, at in each(places[..3], places[2..]) {
    world.obey(if k == 0 { :down(at) } else { :move(at) })
  }

  expect world.batch.packing.at(grid.cell_at(124, 5)).flavor == :beet

  // The dab before it changed no piece, and left nothing behind.
  expect world.batch.packing.at(grid.cell_at(126, 17)).flavor == :egg
}
