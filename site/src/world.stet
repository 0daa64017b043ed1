// Everything on the table, and how it moves with time. It holds nothing that's on the GPU.
import shading { Vec2 }
import ./batch { Batch, ticks_per_stroke }
import ./command { Command }
import ./dough { Packing }
import ./draft { Design, Draft, Source }
import ./dye { Stencil }
import ./hand { Hand }
import ./history { History }
import ./jobs { Answer, Jobs }
import ./order { Order }
import ./press { Piece }
import ./recipes { Recipe }
import ./ribbon { Ribbon }
import ./setup { Setup }
import ./sheet { Sheet }
import ./tour { Tour }
import ./tracing
import ./verdict

const strokes_per_second: F32 = 2.2
const hurry: F32 = 3

// The first batch is already this far along, so that there's a ribbon to see at once.
const head_start_strokes = 34

// The ribbon of a batch that has been replaced, which is sliding off the table.
pub data Leftover { ribbon: Ribbon, packing: Packing, seconds: F32 = 0 }

// What's drawn trails the batch by up to one tick, and `phase` is how much of that tick has been
// shown. `face` and `reach` are as they're drawn: they ease back when a batch is replaced.
// `edition` goes up whenever it is, or is dyed, or is judged by another `order`. `sheet` is the
// last that was worked out, which may not hold now.
pub type World {
  pub readonly source: Source,
  pub readonly batch: Batch,
  pub readonly order: Order? = none,
  pub readonly jobs: Jobs = Jobs.new(),
  pub readonly edition: Int = 0,
  pub readonly history: History = History.new(none),
  pub readonly leftover: Leftover? = none,
  pub readonly phase: F32 = 1,
  pub readonly face: F32 = 0,
  pub readonly reach: Vec2 = Vec2.zero(),
  pub readonly strain: F32 = 0,
  pub readonly is_pushing: Bool = true,
  pub readonly seconds: F32 = 0,
  pub readonly hand: Hand = Hand {},
  sheet: Sheet? = none,
  is_hurrying: Bool = false,
  tour: Tour? = Tour.new(),
}
  claim every method { @follows(old self) }
  // The view goes by `reach`, and never moves under a brush that's down.
  claim every method {
    if (old @hand).is_painting() { identical(@reach, old @reach) }
  }

// An edition is never used again, and within one the batch only goes on. So the edition and the
// plunger's travel tell whether the die, the packing, the order, the sheet or the pieces that
// have left are out of date.
pub spec fn World.follows(self, was: World) -> Bool {
  @edition > was.edition
    or (@edition == was.edition
      and @order == was.order
      and @sheet == was.sheet
      and @batch.goes_on_from(was.batch))
}

pub fn World.new() -> World {
  recipe = Recipe.chevrons
  setup = recipe.setup()
  var world = World { source: :recipe(recipe), batch: Batch.new(setup.die, setup.packing) }
  world.step(F32(head_start_strokes) / strokes_per_second)
  world
}

// Starts with the design and the order from an earlier visit. If there's either, she has taken
// over, and there's no tour.
pub fn World.resumed(saved: Design?, order: Order?) -> World {
  Design { setup, sheet } = saved
    else return World { ..World.new(), order, tour: if order is none { Tour.new() } else { none } }

  batch = Batch.new(setup.die, setup.packing)
  World { source: :own, batch, order, sheet, history: History.new(saved), tour: none }
}

// Carries out one of her commands.
pub fn World.obey(edit self, command: Command) {
  // Only a change to the design is saved, and Undo and Redo save only across such a change.
  claim if @history.saves == old @history.saves {
    @history.saved == old @history.saved
  } else {
    match command {
      :undo => old @history.last_step == :saved(@history.saved)
      :redo => @history.last_step is :saved(_) and @history.saved == @design()
      else => command is not :cook(_) and @history.saved == @design() and @design() != old @design()
    }
  }

  if command is not :move(_) | :leave { @tour = none }
  (before, order_before) = (@design(), @order)
  @act(command)
  after = @design()
  if after.setup != before.setup or @order != order_before { @jobs.clear() }
  @history.save_her_change(command, before, after)
}

fn World.act(edit self, command: Command) {
  // Any other command ends a step of Undo, even if the pointer stays down.
  if command is not :move(_) { @hand.sweep = :fresh }
  match command {
    :cook(recipe) => @cook(recipe)
    :push(is_pushing) => @push(is_pushing)
    :repack => @repack(@batch.setup())
    :hurry(is_hurrying) => @is_hurrying = is_hurrying
    :take_up(brush) => (@hand.brush, @hand.pinned) = (brush, none)
    :stencil(stencil) => @lay(stencil)
    :set_order(order) => @set_order(order)
    :work_out => if @order is some(order) { @jobs.start(order, @batch.press.die) }
    :answer(job, answer) => if @jobs.is_waiting_for(job) { @accept(answer) }
    :undo => if @history.undo(@draft()) is some(earlier) { @return_to(earlier) }
    :redo => if @history.redo(@draft()) is some(later) { @return_to(later) }
    :down(at) => {
      (@hand.at, @hand.grip) = (at, @hand.grip_at(at, @face))
      @move_hand(at)
    }
    :move(at) => @move_hand(at)
    :up => @hand.grip = :nothing
    :leave => (@hand.at, @hand.grip) = (none, :nothing)
  }
}

fn World.move_hand(edit self, to: Vec2) {
  // Until a sweep changes a piece of dough or the die, it costs her nothing.
  claim if old @hand.sweep != :drawn and @batch.setup().has_same_pieces(old @batch.setup()) {
    identical(self, World { ..old self, hand: @hand }) and @hand.sweep != :drawn
  }

  from = replace(edit @hand.at, to) else to
  match @hand.grip {
    :tracing => @hand.pinned = tracing.piece_at(@batch, to, @phase)
    :dyeing | :drawing(_) => @paint(@hand.painted(@batch, @phase, from, to))
    :plunger | :nothing => {}
  }
}

// All that's drawn in one sweep is one step of Undo, which begins once a piece or the die changes.
fn World.paint(edit self, take painted: Setup) {
  if @hand.sweep is :drawn {
    if painted == @batch.setup() { return }
  } else if painted.has_same_pieces(@batch.setup()) {
    @hand.sweep = :sketching(painted)
    return
  } else {
    @history.begin_step(@draft())
    @hand.sweep = :drawn
  }

  // Dough can't be repacked or metal moved under pressure, so only dye lets the batch go on.
  if @hand.grip is :dyeing { @adopt(painted) } else { @repack(painted) }
  @source = :own
}

fn World.lay(edit self, stencil: Stencil) {
  if not @batch.is_finished() { return }
  packing = dye.stenciled(@batch, stencil, @hand.brush.dough.flavor)
  @history.begin_step(@draft())
  @adopt(Setup { ..@batch.setup(), packing })
  @source = :stencil(stencil)
}

fn World.set_order(edit self, order: Order?) {
  if order == @order { return }
  @history.begin_step(@draft())
  @order = order
  @edition += 1
}

fn World.accept(edit self, answer: Answer) {
  match answer {
    :refusal(refusal) => @jobs.refuse(refusal)
    :sheet(sheet) => {
      if @shown_sheet() != sheet { @history.begin_step(@draft()) }
      @repack(sheet.setup())
      (@sheet, @source) = (sheet, :own)
      @jobs.clear()
    }
  }
}

pub fn World.shown_sheet(self) -> Sheet? {
  claim if result is some(shown) { @suits(shown) }

  sheet = try @sheet
  if sheet.rule != verdict.rule { return none }
  if @order == sheet.order() and @batch.setup() == sheet.setup() { sheet } else { none }
}

// The order, the packing, the die and the rule are those that the sheet was worked out for.
pub spec fn World.suits(self, sheet: Sheet) -> Bool {
  @order == sheet.order()
    and @batch.packing == sheet.loading.packing()
    and @batch.press.die == sheet.die
    and sheet.rule == verdict.rule
}

fn World.return_to(edit self, draft: Draft) {
  @adopt(draft.design.setup)
  (@source, @order, @sheet) = (draft.source, draft.order, draft.design.sheet)
}

// The batch goes on if only its flavors have changed.
fn World.adopt(edit self, setup: Setup) {
  @edition += 1
  if setup.die == @batch.press.die and @batch.redye(setup.packing) { return }
  @repack(setup)
}

pub fn World.traced(self) -> Piece? { @hand.traced(@batch, @face, @phase) }

fn World.is_under_pressure(self) -> Bool { @is_pushing or @hand.grip == :plunger }

pub fn World.design(self) -> Design { Design { setup: @batch.setup(), sheet: @sheet } }

pub fn World.draft(self) -> Draft { Draft { design: @design(), source: @source, order: @order } }

fn World.cook(edit self, recipe: Recipe) {
  @history.begin_step(@draft())
  @start(recipe.setup())
  (@source, @is_pushing) = (:recipe(recipe), true)
}

fn World.push(edit self, is_pushing: Bool) {
  if is_pushing and @batch.is_finished() { @start(@batch.setup()) }
  @is_pushing = is_pushing
}

// Starts again, and waits for her to push.
fn World.repack(edit self, setup: Setup) {
  @start(setup)
  @is_pushing = false
}

// Clears the table, and packs the press afresh.
fn World.start(edit self, setup: Setup) {
  if @batch.press.travel > 0 {
    @leftover = Leftover { ribbon: @batch.ribbon, packing: @batch.packing }
  }

  @batch = Batch.new(setup.die, setup.packing)
  @edition += 1
  (@phase, @hand.pinned) = (1, none)
}

// ## Time

pub fn World.step(edit self, seconds: F32) {
  // Nothing is saved while she's away, whatever the tour does.
  claim @history.saves == old @history.saves and @history.saved == old @history.saved

  @seconds += seconds
  is_drawing_back = @face > @batch.face() + 0.01
  if (@is_under_pressure() or @batch.is_finished()) and not is_drawing_back {
    @press_on(seconds * strokes_per_second * (if @is_hurrying { hurry } else { 1 }))
  }

  true_face = @batch.face_at(@phase)
  @face = max(true_face, @face - seconds * (30 + max(@face - true_face, 0) * 4))
  @batch.show_ribbon(true_face)
  if not @hand.is_painting() {
    @reach = @batch.ribbon.reach().max(@reach.mix(Vec2.zero(), min(seconds, 1)))
  }

  @strain += (@strain_wanted() - @strain) * min(seconds * 6, 1)

  if edit @leftover is some(leftover) { leftover.seconds += seconds }
  if (@leftover?.seconds else 0) > 1.5 { @leftover = none }
  if @batch.is_finished() {
    @is_pushing = false
    @follow_tour(seconds)
  }
}

// The tour's moves are steps of Undo, as hers are. They don't go through `obey`, so they're never
// saved.
fn World.follow_tour(edit self, seconds: F32) {
  edit running = @tour else return
  move = running.wait(seconds) else return
  match move {
    :cook(recipe) => @cook(recipe)
    :stencil(stencil) => @lay(stencil)
    :push => @push(true)
  }
}

// What the gauge should read, from 0 to 1. Only a blocked press goes into the red, and quivers
// there.
fn World.strain_wanted(self) -> F32 {
  if not @is_under_pressure() or @batch.is_finished() { return 0 }
  effort = @batch.effort() else return 0.96 + (@seconds * 40).sin() * 0.1
  (F32(effort / 60.0).log10() * 0.3).clamp(0.05, 0.8)
}

fn World.press_on(edit self, strokes: F32) {
  @phase += strokes * F32(ticks_per_stroke)
  while @phase > 1 and not @batch.is_finished() and not @batch.is_blocked() {
    @batch.tick()
    @phase -= 1
  }

  @phase = min(@phase, 1)
}
