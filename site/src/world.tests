import random
import shading { vec2 }
import ./brush { Brush, Tool }
import ./die { Die }
import ./dough { Dough, Flavor }
import ./grid
import ./helpers
import ./stage { Stage }
import ./world_helpers { run, sweep }

test "the plunger moves only while it's pushed, and faster in a hurry" {
  var world = World.new()
  world.obey(:repack)
  run(edit world, 3)
  expect world.face == 0 and world.batch.press.ribbon.is_empty() and world.leftover is none

  world.obey(:push(true))
  run(edit world, 2)
  expect world.face.is_near(4.4, 0.01)
  world.obey(:hurry(true))
  run(edit world, 1)
  expect world.face.is_near(11, 0.01)
  world.obey(:push(false))
  run(edit world, 1)
  expect world.face.is_near(11, 0.01)
}

test "the ribbon is the same at any frame rate" {
  var smooth = World.new(), jerky = World.new()
  for _ in 0..240 { smooth.step(1.0 / 60.0) }
  for _ in 0..16 { jerky.step(0.25) }
  expect smooth.batch.press == jerky.batch.press
  expect smooth.batch.ribbon.strands[0].slices == jerky.batch.ribbon.strands[0].slices
}

test "holding the plunger pushes it by hand" {
  var world = World.new()
  world.obey(:repack)
  run(edit world, 3)
  world.obey(:down(vec2(-20, 32)))
  run(edit world, 2)
  world.obey(:up)
  run(edit world, 2)
  expect world.face.is_near(4.4, 0.01) and world.traced() is none
}

test "a touch pins a piece, which hovering doesn't, and a touch on the bare table lets it go" {
  var world = World.new()
  world.obey(:move(vec2(132, 32)))
  hovered = world.traced()
  run(edit world, 1)
  expect hovered is not none and world.traced() != hovered

  world.obey(:down(vec2(132, 32)))
  world.obey(:up)
  pinned = world.traced()
  world.obey(:leave)
  run(edit world, 1)
  expect pinned is not none and world.traced() == pinned

  world.obey(:down(vec2(280, 0)))
  expect world.traced() is none
}

test "drawing on the card repacks the press, and one undo takes back the whole sweep" {
  var world = World.new()
  before = world.setup()
  world.obey(:take_up(Brush { tool: :pack, dough: Dough { flavor: :ink } }))
  sweep(edit world, vec2(10, 83 + 20), vec2(60, 83 + 20))
  expect world.batch.packing.at(grid.cell_at(55, 20)).flavor == :ink
  expect world.batch.press.travel == 0 and not world.is_pushing

  world.obey(:undo)
  expect world.setup() == before and not world.can_undo()
}

test "a sweep that changes nothing leaves the batch running" {
  var world = World.new()
  world.obey(:take_up(Brush { tool: :metal }))
  sweep(edit world, vec2(10, 20), vec2(60, 20))
  expect world.batch.press.travel > 0 and world.is_pushing and not world.can_undo()
}

test "dyeing, and undoing that, leave the batch running" {
  var world = World.new()
  before = world.setup()
  world.obey(:take_up(Brush { tool: :dye, dough: Dough { flavor: :ink } }))
  sweep(edit world, vec2(132, 26), vec2(132, 38))
  expect world.setup() != before and world.batch.press.travel > 30 and world.is_pushing

  world.obey(:undo)
  expect world.setup() == before and world.batch.press.travel > 30 and world.is_pushing
}

test "the gauge rests at zero, rises with a push, and is in the red only against a closed die" {
  var world = World.new()
  expect 0.2 < world.strain < 0.6
  world.obey(:take_up(Brush { tool: :metal }))
  sweep(edit world, vec2(124, 10), vec2(124, 32))
  run(edit world, 3)
  expect world.strain < 0.01

  world.obey(:down(vec2(-21, 12)))
  run(edit world, 2)
  expect world.strain > 0.85 and world.face == 0
}

// Its menu stays open if Ctrl+Z starts the batch again, so it can still be picked.
test "a stencil leaves the packing alone if the ribbon has gone" {
  var world = World.new()
  world.obey(:cook(:feathers))
  world.obey(:undo)
  world.obey(:stencil(:bars))
  is_unchanged = world.setup() == Recipe.chevrons.setup()
  expect is_unchanged and world.source != :stencil(:bars)
}

test "an Undo in the middle of a sweep doesn't cost her the sweep before" {
  var world = World.new()
  world.obey(:take_up(Brush { tool: :pack, dough: Dough { flavor: :ink } }))
  sweep(edit world, vec2(10, 10), vec2(60, 10))
  first = world.setup()
  for command in [Command.down(vec2(10, 20)), :undo, :move(vec2(60, 20)), :up, :undo] {
    world.obey(command)
  }

  is_back = world.setup() == first
  expect is_back
}

test "Undo brings a recipe back under its own name" {
  var world = World.new()
  world.obey(:cook(:race))
  world.obey(:undo)
  expect world.source == :recipe(:chevrons)
}

fn random_command(edit rng: random.Rng) -> Command {
  at = vec2(F32(60 + rng.below(68)), F32(rng.below(64) + 83 * rng.below(2)))
  match rng.below(14) {
    0 => :cook(Recipe.all[rng.below(7)])
    1 => :take_up(Brush {
      tool: Tool.all[1 + rng.below(4)],
      dough: Dough { flavor: Flavor.all[rng.below(6)] },
    })
    2 => [Command.repack, :push(true), :stencil(:bars), :leave][rng.below(4)]
    3 | 4 => :undo
    5 => :up
    6 | 7 => :down(at)
    else => :move(at)
  }
}

// Keys and buttons work while the pointer is down, so any command can come in the middle of a
// sweep.
test "one Undo takes back any change, and no more than an unbroken sweep, after commands at random" {
  set_time_limit(240s)
  var rng = random.new(each([1, 2, 3, 4])), world = World.new(), changes = 0
  var settled = (world.setup(), world.source)
  for _ in 0..120 {
    command = random_command(edit rng)
    before = (world.setup(), world.source)
    if command is not :move(_) { settled = before }
    world.obey(command)
    if command != :undo and world.setup() != before.0 {
      var undone = copy world
      undone.obey(:undo)
      is_back = undone.setup() == settled.0
      expect is_back
      expect undone.source == settled.1
      undone.obey(:redo)
      is_redone = undone.draft() == world.draft()
      expect is_redone
      changes += 1
    }

    if command is not :move(_) | :down(_) { settled = (world.setup(), world.source) }
  }

  expect changes > 15
}

// A world that has been stopped this many ticks into a batch.
fn stopped(die: Die, ticks: F32) -> World {
  var world = World { source: :own, batch: Batch.new(die, Recipe.blank.setup().packing) }
  world.step(ticks / F32(ticks_per_stroke) / strokes_per_second)
  world.obey(:push(false))
  world
}

test "between two ticks, a touch in a slit finds the piece that's drawn there" {
  var world = stopped(helpers.slit(30, 32), 61.1)
  place = vec2(114, 31)
  drawn = world.batch.moving()
    .min_by(piece => (world.batch.drift.place_of(piece, world.phase) - place).length())
  world.obey(:down(place))
  expect world.traced() == drawn
}

test "wherever the plunger stops, a touch or a dab of dye gets the piece that's drawn there" {
  set_time_limit(240s)
  var rng = random.new(each([1, 2, 3, 4, 5, 6])), tried = 0
  die = [Recipe.blank.setup().die, helpers.slit(30, 32), helpers.maze(0, 0.3)][rng.below(3)]
  var world = stopped(die, F32(6.0 + rng.float() * 90.0))
  world.obey(:take_up(Brush { tool: :dye, width: :fine }))
  (pieces, drift) = (world.batch.moving(), copy world.batch.drift)
  for k, piece in pieces {
    place = drift.place_of(piece, world.phase)
    cell = grid.cell_under(place) else continue
    is_fast = (place - drift.places[piece]).length() > 1
    if die.is_metal(cell) or place.x < world.face or not (is_fast or k % 97 == 0) { continue }

    world.obey(:move(place))
    expect world.traced() == piece
    world.obey(:down(place))
    world.obey(:up)
    expect world.batch.packing.at(piece).flavor == :beet
    world.obey(:undo)
    tried += 1
  }

  expect tried > 40
}

// The view has backed away to show this long ribbon, and the first dab clears that off the table.
test "a brush that's held still makes one dab, however long the ribbon was" {
  set_time_limit(120s)
  var world = stopped(helpers.slit(30, 32), 88 * 6)
  window = vec2(1280, 700)
  point = Stage.fit(window, reach: world.reach).to_window(vec2(124, 10))
  world.obey(:take_up(Brush { tool: :carve }))
  world.obey(:down(Stage.fit(window, reach: world.reach).to_table(point)))
  dabbed = copy world.batch.press.die
  run(edit world, 1)
  world.obey(:move(Stage.fit(window, reach: world.reach).to_table(point)))
  is_one_dab = world.batch.press.die == dabbed
  expect is_one_dab

  world.obey(:up)
  run(edit world, 2)
  expect Stage.fit(window, reach: world.reach) == Stage.fit(window)
}

test "a recipe, the tour or pushing again never takes the place of what she made" {
  set_time_limit(120s)
  var world = World.new()
  for seconds in [F32(30), 1, 50] { world.step(seconds) }
  expect world.source == :stencil(:twist)
  world.obey(:repack)
  expect world.made is none

  world.obey(:take_up(Brush { tool: :pack }))
  sweep(edit world, vec2(10, 10), vec2(60, 10))
  own = world.design()
  for command in [Command.cook(:race), :cook(:blank), :undo, :repack] { world.obey(command) }
  is_kept = world.made == own
  expect is_kept

  var later = World.resumed(own, none)
  later.step(60)
  is_still_there = later.design() == own
  expect later.batch.is_finished() and is_still_there
}

test "an order stands through a recipe, and each change to it is one step of Undo" {
  (first, second) =
    (helpers.striped([(:egg, 1), (:ink, 1)]), helpers.striped([(:egg, 2), (:ink, 1)]))
  var world = World.new()
  for command in [
    Command.set_order(first),
    :set_order(first),
    :set_order(second),
    :set_order(none),
  ] {
    world.obey(command)
  }

  for expected in [some(second), some(first), none] {
    world.obey(:undo)
    expect world.order == expected
  }

  expect not world.can_undo() and world.batch.press.travel > 30 and world.is_pushing
  world.obey(:redo)
  world.obey(:cook(:race))
  expect world.order == first and world.made is none
}

// ## What's saved

// A step of Undo, as README.md tells it. `before` is the saved design that the tab had.
type Memory = other | her_change(before: Design?, after: Design)

// A tab's world, beside a plain record of what has been done in it.
type Tab { world: World, had: Design? = none, done: List<Memory> = [], undone: List<Memory> = [] }

// What the worlds have saved, and what they should have.
type Browser { saved: Design? = none, expected: Design? = none }

fn Tab.send(edit self, commands: [Command], edit browser: Browser) {
  before = copy @world.saves
  for command in commands { @world.obey(command) }
  if @world.saves != before { browser.saved = @world.made }
}

fn Tab.expect_saved(edit self, design: Design, edit browser: Browser) {
  (@had, browser.expected) = (design, design)
}

fn Tab.remember(edit self, memory: Memory) {
  @done.push(memory)
  @undone.clear()
}

fn Tab.change(edit self, commands: [Command], edit browser: Browser) {
  before = @world.design()
  @send(commands, edit browser)
  after = @world.design()
  if after == before { return }
  @remember(:her_change(@had, after))
  @expect_saved(after, edit browser)
}

fn Tab.act_at_random(edit self, edit rng: random.Rng, sheet: Sheet, edit browser: Browser) {
  match rng.below(14) {
    0 | 1 => {
      @send([:cook([Recipe.blank, :tricolore, :harlequin][rng.below(3)])], edit browser)
      @remember(:other)
    }
    2 => {
      @send([:set_order(if @world.order is none { sheet.order() } else { none })], edit browser)
      @remember(:other)
    }
    3 | 4 => {
      brush = Brush { tool: Tool.all[1 + rng.below(4)] }
      row = F32(rng.below(3) * 8)
      moves = [Command.down(vec2(80, row)), :move(vec2(96, row)), :move(vec2(110, row)), :up]
      @change([Command.take_up(brush)] + moves, edit browser)
    }
    5 | 6 => if @world.order == sheet.order() and @world.batch.press.die == sheet.die {
      @send([:work_out], edit browser)
      :busy(job) = @world.jobs.state else panic("there's an order to work out")
      @change([:answer(job, :sheet(sheet))], edit browser)
    }
    7..=10 => {
      @send([:undo], edit browser)
      memory = @done.pop() else return
      if memory is :her_change(some(before), _) { @expect_saved(before, edit browser) }
      @undone.push(memory)
    }
    else => {
      @send([:redo], edit browser)
      memory = @undone.pop() else return
      if memory is :her_change(_, after) { @expect_saved(after, edit browser) }
      @done.push(memory)
    }
  }
}

// The tour has picked Tricolore, laid a stencil, and picked Feathers.
fn toured() -> Tab {
  var world = World.new()
  for seconds in [F32(30), 1, 50, 8, 1, 50] { world.step(seconds) }
  expect world.source == :recipe(:feathers) and world.made is none
  Tab { world, done: [:other, :other, :other] }
}

test "in any two tabs, only her own changes replace the saved design, and Undo brings it back" {
  set_time_limit(480s)
  sheet = Sheet.work_out(helpers.striped([(:egg, 1), (:ink, 1)]), Recipe.blank.setup().die)
  start = toured()
  var rng = random.new(1), saves = 0
  for _ in 0..20 {
    var tabs = [start, start], browser = Browser {}
    for _ in 0..40 {
      (which, before) = (rng.below(2), copy browser.expected)
      if rng.chance(0.04) {
        tabs[which] = Tab { world: World.resumed(browser.saved, none), had: browser.expected }
      }

      tabs[which].act_at_random(edit rng, sheet, edit browser)
      is_right = browser.saved == browser.expected
      expect is_right
      if browser.expected != before { saves += 1 }
    }
  }

  expect saves > 150
}
