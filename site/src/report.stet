// What the page says about the world, in words and figures.
import ./batch { Batch }
import ./dough { Dough }
import ./grid
import ./press { Piece }
import ./tracing
import ./world { Source, World }

pub type Progress = packed | pressing | paused | blocked | finished

// Where a piece began, and which stroke pushed it out, all counted from 1.
pub data Origin { dough: Dough, column: Int, row: Int, left_at: Int? }

fn Origin.of(piece: Piece, batch: Batch) -> Origin {
  Origin {
    dough: batch.packing.at(piece),
    column: grid.column_of(piece) + 1,
    row: grid.row_of(piece) + 1,
    left_at: tracing.leaving_stroke(batch, piece),
  }
}

pub data Report {
  source: Source = :recipe(:chevrons),
  progress: Progress = :packed,
  is_pushing: Bool = false,
  can_undo: Bool = false,
  is_over_plunger: Bool = false,
  traced: Origin? = none,
}

pub fn Report.of(world: World) -> Report {
  Report {
    source: world.source,
    progress: progress_of(world),
    is_pushing: world.is_pushing,
    can_undo: world.can_undo(),
    is_over_plunger: world.hand.intent(world.face) == :plunger,
    traced: world.traced().map(piece => Origin.of(piece, world.batch)),
  }
}

fn progress_of(world: World) -> Progress {
  if world.batch.is_blocked() { return :blocked }
  if world.batch.is_finished() { return :finished }
  if world.is_pushing { return :pressing }
  if world.batch.face() == 0 { :packed } else { :paused }
}
