// Everything on the table. It changes only by her commands, in `obey`, and with time, in `step`. It
// holds nothing that's on the GPU.
import shading { Vec2 }
import ./batch { Batch }
import ./command { Command }
import ./draft { Design, Draft, Source }
import ./dye { Stencil }
import ./hand { Hand }
import ./history { History }
import ./jobs { Answer, Jobs }
import ./motion { Motion }
import ./order { Order }
import ./press { Piece }
import ./recipes { Recipe }
import ./setup { Setup }
import ./sheet { Sheet }
import ./tour { Tour }
import ./tracing
import ./verdict

// The first batch is already this far along, so that there's a ribbon to see at once.
const head_start_strokes = 34

// `sheet` is the last that was worked out, which may not hold now. `edition` goes up whenever the
// batch is replaced or dyed, or the order changes. There's a `tour` until she takes over.
pub type World {
  pub readonly batch: Batch,
  pub readonly source: Source,
  pub readonly order: Order? = none,
  sheet: Sheet? = none,
  pub readonly edition: Int = 0,
  pub readonly hand: Hand = Hand {},
  pub readonly motion: Motion = Motion.new(),
  pub readonly history: History = History.new(none),
  pub readonly jobs: Jobs = Jobs.new(),
  tour: Tour? = Tour.new(),
}
  claim every method { @follows(old self) }
  // The view goes by `reach`, and never moves under a brush that's down.
  claim every method {
    if (old @hand).is_painting() { identical(@motion.reach, old @motion.reach) }
  }

// An edition is never used again, and within one the batch only goes on. So the edition and the
// plunger's travel tell whether the die, the packing, the order, the sheet or the pieces that
// have left are out of date.
pub spec fn World.follows(self, was: World) -> Bool {
  @edition > was.edition
    or (@edition == was.edition
      and @order == was.order
      and @sheet == was.sheet
      and @batch.goes_on_from(was.batch))
}

pub fn World.new() -> World {
  recipe = Recipe.chevrons
  setup = recipe.setup()
  var world = World { source: :recipe(recipe), batch: Batch.new(setup.die, setup.packing) }
  world.step(F32(head_start_strokes) / motion.strokes_per_second)
  world
}

// Starts with the design and the order from an earlier visit. If there's either, she has taken
// over, and there's no tour.
pub fn World.resumed(saved: Design?, order: Order?) -> World {
  Design { setup, sheet } = saved
    else return World { ..World.new(), order, tour: if order is none { Tour.new() } else { none } }

  batch = Batch.new(setup.die, setup.packing)
  World { source: :own, batch, order, sheet, history: History.new(saved), tour: none }
}

pub fn World.design(self) -> Design { Design { setup: @batch.setup(), sheet: @sheet } }

pub fn World.draft(self) -> Draft { Draft { design: @design(), source: @source, order: @order } }

pub fn World.traced(self) -> Piece? { @hand.traced(@batch, @motion.face, @motion.phase) }

pub fn World.shown_sheet(self) -> Sheet? {
  claim if result is some(shown) { @suits(shown) }

  sheet = try @sheet
  if sheet.rule != verdict.rule { return none }
  if @order == sheet.order() and @batch.setup() == sheet.setup() { sheet } else { none }
}

// The order, the packing, the die and the rule are those that the sheet was worked out for.
pub spec fn World.suits(self, sheet: Sheet) -> Bool {
  @order == sheet.order()
    and @batch.packing == sheet.loading.packing()
    and @batch.press.die == sheet.die
    and sheet.rule == verdict.rule
}

// ## Her commands

pub fn World.obey(edit self, command: Command) {
  // Only a change to the design is saved, and Undo and Redo save only across such a change.
  claim if @history.saves == old @history.saves {
    @history.saved == old @history.saved
  } else {
    match command {
      :undo => old @history.last_step == :saved(@history.saved)
      :redo => @history.last_step is :saved(_) and @history.saved == @design()
      else => command is not :cook(_) and @history.saved == @design() and @design() != old @design()
    }
  }

  // Anything but hovering takes over from the tour.
  if command is not :move(_) | :leave { @tour = none }
  (before, order_before) = (@design(), @order)
  @act(command)
  after = @design()
  if after.setup != before.setup or @order != order_before { @jobs.clear() }
  @history.save_her_change(command, before, after)
}

fn World.act(edit self, command: Command) {
  // Any other command ends a step of Undo, even if the pointer stays down.
  if command is not :move(_) { @hand.sweep = :fresh }
  match command {
    :cook(recipe) => @cook(recipe)
    :push(is_pushing) => @push(is_pushing)
    :repack => @repack(@batch.setup())
    :hurry(is_hurrying) => @motion.is_hurrying = is_hurrying
    :take_up(brush) => (@hand.brush, @hand.pinned) = (brush, none)
    :stencil(stencil) => @lay(stencil)
    :set_order(order) => @set_order(order)
    :work_out => if @order is some(order) { @jobs.start(order, @batch.press.die) }
    :answer(job, answer) => if @jobs.is_waiting_for(job) { @accept(answer) }
    :undo => if @history.undo(@draft()) is some(earlier) { @return_to(earlier) }
    :redo => if @history.redo(@draft()) is some(later) { @return_to(later) }
    :down(at) => {
      (@hand.at, @hand.grip) = (at, @hand.grip_at(at, @motion.face))
      @move_hand(at)
    }
    :move(at) => @move_hand(at)
    :up => @hand.grip = :nothing
    :leave => (@hand.at, @hand.grip) = (none, :nothing)
  }
}

fn World.cook(edit self, recipe: Recipe) {
  @history.begin_step(@draft())
  @start(recipe.setup())
  (@source, @motion.is_pushing) = (:recipe(recipe), true)
}

fn World.lay(edit self, stencil: Stencil) {
  if not @batch.is_finished() { return }
  packing = dye.stenciled(@batch, stencil, @hand.brush.dough.flavor)
  @history.begin_step(@draft())
  @adopt(Setup { ..@batch.setup(), packing })
  @source = :stencil(stencil)
}

fn World.set_order(edit self, order: Order?) {
  if order == @order { return }
  @history.begin_step(@draft())
  @order = order
  @edition += 1
}

fn World.accept(edit self, answer: Answer) {
  match answer {
    :refusal(refusal) => @jobs.refuse(refusal)
    :sheet(sheet) => {
      if @shown_sheet() != sheet { @history.begin_step(@draft()) }
      @repack(sheet.setup())
      (@sheet, @source) = (sheet, :own)
      @jobs.clear()
    }
  }
}

fn World.return_to(edit self, draft: Draft) {
  @adopt(draft.design.setup)
  (@source, @order, @sheet) = (draft.source, draft.order, draft.design.sheet)
}

// ## The hand

fn World.move_hand(edit self, to: Vec2) {
  // Until a sweep changes a piece of dough or the die, it costs her nothing.
  claim if old @hand.sweep != :drawn and @batch.setup().has_same_pieces(old @batch.setup()) {
    identical(self, World { ..old self, hand: @hand }) and @hand.sweep != :drawn
  }

  from = replace(edit @hand.at, to) else to
  match @hand.grip {
    :tracing => @hand.pinned = tracing.piece_at(@batch, to, @motion.phase)
    :dyeing | :drawing(_) => @paint(@hand.painted(@batch, @motion.phase, from, to))
    :plunger | :nothing => {}
  }
}

// All that's drawn in one sweep is one step of Undo, which begins once a piece or the die changes.
fn World.paint(edit self, take painted: Setup) {
  if @hand.sweep is :drawn {
    if painted == @batch.setup() { return }
  } else if painted.has_same_pieces(@batch.setup()) {
    @hand.sweep = :sketching(painted)
    return
  } else {
    @history.begin_step(@draft())
    @hand.sweep = :drawn
  }

  // Dough can't be repacked or metal moved under pressure, so only dye lets the batch go on.
  if @hand.grip is :dyeing { @adopt(painted) } else { @repack(painted) }
  @source = :own
}

// ## The batch

fn World.push(edit self, is_pushing: Bool) {
  if is_pushing and @batch.is_finished() { @start(@batch.setup()) }
  @motion.is_pushing = is_pushing
}

// The batch goes on if only its flavors have changed.
fn World.adopt(edit self, setup: Setup) {
  @edition += 1
  if setup.die == @batch.press.die and @batch.redye(setup.packing) { return }
  @repack(setup)
}

// Starts again, and waits for her to push.
fn World.repack(edit self, setup: Setup) {
  @start(setup)
  @motion.is_pushing = false
}

// Clears the table, and packs the press afresh.
fn World.start(edit self, setup: Setup) {
  @motion.clear_away(@batch)
  @batch = Batch.new(setup.die, setup.packing)
  @edition += 1
  @hand.pinned = none
}

// ## Time

pub fn World.step(edit self, seconds: F32) {
  // Nothing is saved while she's away, whatever the tour does.
  claim @history.saves == old @history.saves and @history.saved == old @history.saved

  @motion.step(edit @batch, @hand, seconds)
  if @batch.is_finished() { @follow_tour(seconds) }
}

// The tour's moves are steps of Undo, as hers are. They don't go through `obey`, so they're never
// saved.
fn World.follow_tour(edit self, seconds: F32) {
  edit running = @tour else return
  move = running.wait(seconds) else return
  match move {
    :cook(recipe) => @cook(recipe)
    :stencil(stencil) => @lay(stencil)
    :push => @push(true)
  }
}
