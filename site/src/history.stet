// Undo, Redo and the saved design. They go together, since a step of Undo remembers the saved
// design that it replaced.
import extra/undo
import ./command { Command }
import ./draft { Design, Draft }

const most_steps = 50

// A step of Undo is either a change that she made to the design, which was saved in place of the
// one that this tab had, or else a recipe, an order or a move of the tour, which wasn't.
pub type Step = saved(replaced: Design?) | unsaved

// A draft, and the step that led to it.
data Entry { draft: Draft, step: Step }

// `saved` is the saved design as this tab knows it, and is to be written to the browser whenever
// `saves` goes up. `last_step` led to what's on the table now.
pub type History {
  pub readonly saved: Design?,
  pub readonly saves: Int = 0,
  pub readonly last_step: Step = :unsaved,
  entries: undo.History<Entry> = undo.History<Entry>.new(max_steps: most_steps),
}

pub fn History.new(saved: Design?) -> History { History { saved } }

pub fn History.can_undo(self) -> Bool { @entries.can_undo() }

pub fn History.can_redo(self) -> Bool { @entries.can_redo() }

// What changes from now on is a new step, which Undo takes back to `before`. This saves nothing.
pub fn History.begin_step(edit self, take before: Draft) {
  @entries.record(Entry { draft: before, step: replace(edit @last_step, :unsaved) })
}

// ## When a design is saved
//
// There are just the three ways below. The tour takes none of them, as it gives no commands.

// A command of hers that changes the design saves it, unless she has only picked a recipe. Undo and
// Redo go by the step that they cross instead.
pub fn History.save_her_change(edit self, command: Command, before: Design, after: Design) {
  if command is :cook(_) | :undo | :redo or after == before { return }

  // A sweep makes many changes in one step, which replaces what was saved before the first.
  if @last_step is :unsaved { @last_step = :saved(@saved) }
  @save(after)
}

// Undoing a step that was saved puts back the design that it replaced, if there was one. Returns
// the draft to go back to, or none if there's no step to undo.
pub fn History.undo(edit self, take now: Draft) -> Draft? {
  var entry = Entry { draft: now, step: @last_step }
  if not @entries.undo(edit entry) { return none }
  undone = replace(edit @last_step, entry.step)
  if undone is :saved(some(replaced)) { @save(replaced) }
  entry.draft
}

// Redoing a step that was saved saves its design again.
pub fn History.redo(edit self, take now: Draft) -> Draft? {
  var entry = Entry { draft: now, step: @last_step }
  if not @entries.redo(edit entry) { return none }
  @last_step = entry.step
  if @last_step is :saved(_) { @save(entry.draft.design) }
  entry.draft
}

fn History.save(edit self, design: Design) { (@saved, @saves) = (design, @saves + 1) }
