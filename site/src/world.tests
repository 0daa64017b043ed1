import random
import shading { vec2 }
import ./brush { Brush, Tool }
import ./die { Die }
import ./grid
import ./helpers
import ./stage { Stage }
import ./world_helpers { run, sweep }

// Its menu stays open if Ctrl+Z starts the batch again, so it can still be picked.
test "a stencil leaves the packing alone if the ribbon has gone" {
  var world = World.new()
  world.obey(:cook(:feathers))
  world.obey(:undo)
  world.obey(:stencil(:bars))
  is_unchanged = world.batch.setup() == Recipe.chevrons.setup()
  expect is_unchanged and world.source != :stencil(:bars)
}

// A world that has been stopped this many ticks into a batch.
fn stopped(die: Die, ticks: F32) -> World {
  var world = World { source: :own, batch: Batch.new(die, Recipe.blank.setup().packing) }
  world.step(ticks / F32(batch.ticks_per_stroke) / motion.strokes_per_second)
  world.obey(:push(false))
  world
}

test "between two ticks, a touch in a slit finds the piece that's drawn there" {
  var world = stopped(helpers.slit(30, 32), 61.1)
  place = vec2(114, 31)
  drawn = world.batch.moving()
    .min_by(piece => (world.batch.drift.place_of(piece, world.motion.phase) - place).length())
  world.obey(:down(place))
  expect world.traced() == drawn
}

test "wherever the plunger stops, a touch or a dab of dye gets the piece that's drawn there" {
  set_time_limit(240s)
  var rng = random.new(each([1, 2, 3, 4, 5, 6])), tried = 0
  die = [Recipe.blank.setup().die, helpers.slit(30, 32), helpers.maze(0, 0.3)][rng.below(3)]
  var world = stopped(die, F32(6.0 + rng.float() * 90.0))
  world.obey(:take_up(Brush { tool: :dye, width: :fine }))
  (pieces, drift) = (world.batch.moving(), copy world.batch.drift)
  for k, piece in pieces {
    place = drift.place_of(piece, world.motion.phase)
    cell = grid.cell_under(place) else continue
    is_fast = (place - drift.places[piece]).length() > 1
    if die.is_metal(cell) or place.x < world.motion.face or not (is_fast or k % 97 == 0) {
      continue
    }

    world.obey(:move(place))
    expect world.traced() == piece
    world.obey(:down(place))
    world.obey(:up)
    expect world.batch.packing.at(piece).flavor == :beet
    world.obey(:undo)
    tried += 1
  }

  expect tried > 40
}

// The view has backed away to show this long ribbon, and the first dab clears that off the table.
test "a brush that's held still makes one dab, however long the ribbon was" {
  set_time_limit(120s)
  var world = stopped(helpers.slit(30, 32), 88 * 6)
  window = vec2(1280, 700)
  point = Stage.fit(window, reach: world.motion.reach).to_window(vec2(124, 10))
  world.obey(:take_up(Brush { tool: :carve }))
  world.obey(:down(Stage.fit(window, reach: world.motion.reach).to_table(point)))
  dabbed = copy world.batch.press.die
  run(edit world, 1)
  world.obey(:move(Stage.fit(window, reach: world.motion.reach).to_table(point)))
  is_one_dab = world.batch.press.die == dabbed
  expect is_one_dab

  world.obey(:up)
  run(edit world, 2)
  expect Stage.fit(window, reach: world.motion.reach) == Stage.fit(window)
}
