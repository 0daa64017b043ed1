import random
import shading { vec2 }
import ./brush { Brush, Tool }
import ./dough { Dough, Flavor }
import ./helpers
import ./recipes { Recipe }
import ./sheet { Sheet }
import ./world { World }
import ./world_helpers { sweep }

test "an Undo in the middle of a sweep doesn't cost her the sweep before" {
  var world = World.new()
  world.obey(:take_up(Brush { tool: :pack, dough: Dough { flavor: :ink } }))
  sweep(edit world, vec2(10, 10), vec2(60, 10))
  first = world.batch.setup()
  for command in [Command.down(vec2(10, 20)), :undo, :move(vec2(60, 20)), :up, :undo] {
    world.obey(command)
  }

  is_back = world.batch.setup() == first
  expect is_back
}

test "Undo brings a recipe back under its own name" {
  var world = World.new()
  world.obey(:cook(:race))
  world.obey(:undo)
  expect world.source == :recipe(:chevrons)
}

test "an order stands through a recipe, and each change to it is one step of Undo" {
  (first, second) =
    (helpers.striped([(:egg, 1), (:ink, 1)]), helpers.striped([(:egg, 2), (:ink, 1)]))
  var world = World.new()
  for command in [
    Command.set_order(first),
    :set_order(first),
    :set_order(second),
    :set_order(none),
  ] {
    world.obey(command)
  }

  for expected in [some(second), some(first), none] {
    world.obey(:undo)
    expect world.order == expected
  }

  expect not world.history.can_undo() and world.batch.press.travel > 30 and world.motion.is_pushing
  world.obey(:redo)
  world.obey(:cook(:race))
  expect world.order == first and world.history.saved is none
}

fn random_command(edit rng: random.Rng) -> Command {
  at = vec2(F32(60 + rng.below(68)), F32(rng.below(64) + 83 * rng.below(2)))
  match rng.below(14) {
    0 => :cook(Recipe.all[rng.below(7)])
    1 => :take_up(Brush {
      tool: Tool.all[1 + rng.below(4)],
      dough: Dough { flavor: Flavor.all[rng.below(6)] },
    })
    2 => [Command.repack, :push(true), :stencil(:bars), :leave][rng.below(4)]
    3 | 4 => :undo
    5 => :up
    6 | 7 => :down(at)
    else => :move(at)
  }
}

// Keys and buttons work while the pointer is down, so any command can come in the middle of a
// sweep.
test "one Undo takes back any change, and no more than an unbroken sweep, after commands at random" {
  set_time_limit(240s)
  var rng = random.new(each([1, 2, 3, 4])), world = World.new(), changes = 0
  var settled = (world.batch.setup(), world.source)
  for _ in 0..120 {
    command = random_command(edit rng)
    before = (world.batch.setup(), world.source)
    if command is not :move(_) { settled = before }
    world.obey(command)
    if command != :undo and world.batch.setup() != before.0 {
      var undone = copy world
      undone.obey(:undo)
      is_back = undone.batch.setup() == settled.0
      expect is_back
      expect undone.source == settled.1
      undone.obey(:redo)
      is_redone =
        undone.draft() == world.draft() and undone.history.last_step == world.history.last_step
      expect is_redone
      changes += 1
    }

    if command is not :move(_) | :down(_) { settled = (world.batch.setup(), world.source) }
  }

  expect changes > 15
}

// ## What's saved

test "a recipe, the tour or pushing again never takes the place of what she made" {
  set_time_limit(120s)
  var world = World.new()
  for seconds in [F32(30), 1, 50] { world.step(seconds) }
  expect world.source == :stencil(:twist)
  world.obey(:repack)
  expect world.history.saved is none

  world.obey(:take_up(Brush { tool: :pack }))
  sweep(edit world, vec2(10, 10), vec2(60, 10))
  own = world.design()
  for command in [Command.cook(:race), :cook(:blank), :undo, :repack] { world.obey(command) }
  is_kept = world.history.saved == own
  expect is_kept

  var later = World.resumed(own, none)
  later.step(60)
  is_still_there = later.design() == own
  expect later.batch.is_finished() and is_still_there
}

// A step of Undo, as README.md tells it. `before` is the saved design that the tab had.
type Memory = other | her_change(before: Design?, after: Design)

// A tab's world, beside a plain record of what has been done in it.
type Tab { world: World, had: Design? = none, done: List<Memory> = [], undone: List<Memory> = [] }

// What the worlds have saved, and what they should have.
type Browser { saved: Design? = none, expected: Design? = none }

fn Tab.send(edit self, commands: [Command], edit browser: Browser) {
  before = copy @world.history.saves
  for command in commands { @world.obey(command) }
  if @world.history.saves != before { browser.saved = @world.history.saved }
}

fn Tab.expect_saved(edit self, design: Design, edit browser: Browser) {
  (@had, browser.expected) = (design, design)
}

fn Tab.remember(edit self, memory: Memory) {
  @done.push(memory)
  @undone.clear()
}

fn Tab.change(edit self, commands: [Command], edit browser: Browser) {
  before = @world.design()
  @send(commands, edit browser)
  after = @world.design()
  if after == before { return }
  @remember(:her_change(@had, after))
  @expect_saved(after, edit browser)
}

fn Tab.act_at_random(edit self, edit rng: random.Rng, sheet: Sheet, edit browser: Browser) {
  match rng.below(14) {
    0 | 1 => {
      @send([:cook([Recipe.blank, :tricolore, :harlequin][rng.below(3)])], edit browser)
      @remember(:other)
    }
    2 => {
      @send([:set_order(if @world.order is none { sheet.order() } else { none })], edit browser)
      @remember(:other)
    }
    3 | 4 => {
      brush = Brush { tool: Tool.all[1 + rng.below(4)] }
      row = F32(rng.below(3) * 8)
      moves = [Command.down(vec2(80, row)), :move(vec2(96, row)), :move(vec2(110, row)), :up]
      @change([Command.take_up(brush)] + moves, edit browser)
    }
    5 | 6 => if @world.order == sheet.order() and @world.batch.press.die == sheet.die {
      @send([:work_out], edit browser)
      :busy(job) = @world.jobs.state else panic("there's an order to work out")
      @change([:answer(job, :sheet(sheet))], edit browser)
    }
    7..=10 => {
      @send([:undo], edit browser)
      memory = @done.pop() else return
      if memory is :her_change(some(before), _) { @expect_saved(before, edit browser) }
      @undone.push(memory)
    }
    else => {
      @send([:redo], edit browser)
      memory = @undone.pop() else return
      if memory is :her_change(_, after) { @expect_saved(after, edit browser) }
      @done.push(memory)
    }
  }
}

// The tour has picked Tricolore, laid a stencil, and picked Feathers.
fn toured() -> Tab {
  var world = World.new()
  for seconds in [F32(30), 1, 50, 8, 1, 50] { world.step(seconds) }
  expect world.source == :recipe(:feathers) and world.history.saved is none
  Tab { world, done: [:other, :other, :other] }
}

test "in any two tabs, only her own changes replace the saved design, and Undo brings it back" {
  set_time_limit(480s)
  sheet = Sheet.work_out(helpers.striped([(:egg, 1), (:ink, 1)]), Recipe.blank.setup().die)
  start = toured()
  var rng = random.new(1), saves = 0
  for _ in 0..20 {
    var tabs = [start, start], browser = Browser {}
    for _ in 0..40 {
      (which, before) = (rng.below(2), copy browser.expected)
      if rng.chance(0.04) {
        tabs[which] = Tab { world: World.resumed(browser.saved, none), had: browser.expected }
      }

      tabs[which].act_at_random(edit rng, sheet, edit browser)
      is_right = browser.saved == browser.expected
      expect is_right
      if browser.expected != before { saves += 1 }
    }
  }

  expect saves > 150
}
