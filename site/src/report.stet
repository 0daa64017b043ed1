// What the page says about the world, in words and figures.
import ./batch { Batch }
import ./dough { Dough }
import ./draft { Source }
import ./grid
import ./press { Piece }
import ./tracing
import ./world { World }

pub type Progress = packed | pressing | paused | blocked | finished

// Where a piece began, and which stroke pushed it out, all counted from 1.
pub data Origin { dough: Dough, column: Int, row: Int, left_at: Int? }

pub spec fn Origin.names(self, piece: Piece, batch: Batch) -> Bool {
  1 <= @row <= grid.rows
    and (@column - 1) * grid.rows + (@row - 1) == piece
    and @dough == batch.packing.doughs[piece]
    and @left_at == tracing.leaving_stroke(batch, piece)
}

fn Origin.of(piece: Piece, batch: Batch) -> Origin {
  claim result.names(piece, batch)

  Origin {
    dough: batch.packing.at(piece),
    column: grid.column_of(piece) + 1,
    row: grid.row_of(piece) + 1,
    left_at: tracing.leaving_stroke(batch, piece),
  }
}

pub data Report {
  source: Source = :recipe(:chevrons),
  progress: Progress = :packed,
  is_pushing: Bool = false,
  can_undo: Bool = false,
  can_redo: Bool = false,
  is_over_plunger: Bool = false,
  traced: Origin? = none,
}

pub fn Report.of(world: World) -> Report {
  claim (result.progress == :blocked) == world.batch.is_blocked()
  claim match world.traced() {
    some(piece) => result.traced is some(origin) and origin.names(piece, world.batch)
    none => result.traced is none
  }

  Report {
    source: world.source,
    progress: progress_of(world),
    is_pushing: world.motion.is_pushing,
    can_undo: world.history.can_undo(),
    can_redo: world.history.can_redo(),
    is_over_plunger: world.hand.intent(world.motion.face) == :plunger,
    traced: world.traced().map(piece => Origin.of(piece, world.batch)),
  }
}

fn progress_of(world: World) -> Progress {
  if world.batch.is_blocked() { return :blocked }
  if world.batch.is_finished() { return :finished }
  if world.motion.is_pushing { return :pressing }
  if world.batch.face() == 0 { :packed } else { :paused }
}
