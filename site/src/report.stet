// What the page says about the world, in words and figures.
import ./account { Account }
import ./batch { Batch }
import ./dough { Dough, Flavor }
import ./grid
import ./press { Piece }
import ./tracing
import ./world { Source, World }

pub type Progress = packed | pressing | paused | blocked | finished

// Where a piece began, and which stroke pushed it out, all counted from 1.
pub data Origin { dough: Dough, column: Int, row: Int, left_at: Int? }

fn Origin.of(piece: Piece, batch: Batch) -> Origin {
  Origin {
    dough: batch.packing.at(piece),
    column: grid.column_of(piece) + 1,
    row: grid.row_of(piece) + 1,
    left_at: tracing.leaving_stroke(batch, piece),
  }
}

pub data Report {
  source: Source = :recipe(:chevrons),
  progress: Progress = :packed,
  is_pushing: Bool = false,
  can_undo: Bool = false,
  is_over_plunger: Bool = false,
  traced: Origin? = none,
}

pub fn Report.of(world: World) -> Report {
  Report {
    source: world.source,
    progress: progress_of(world),
    is_pushing: world.is_pushing,
    can_undo: world.can_undo(),
    is_over_plunger: world.hand.intent(world.face) == :plunger,
    traced: world.traced().map(piece => Origin.of(piece, world.batch)),
  }
}

fn progress_of(world: World) -> Progress {
  if world.batch.is_blocked() { return :blocked }
  if world.batch.is_finished() { return :finished }
  if world.is_pushing { return :pressing }
  if world.batch.face() == 0 { :packed } else { :paused }
}

pub data Line { key flavor: Flavor, account: Account }

// `lines` has each flavor that was packed.
pub data Ledger { displaced: Int = 0, extruded: Int = 0, lines: List<Line> = [] }

pub fn Ledger.of(world: World) -> Ledger {
  (press, packing) = (world.batch.press, world.batch.packing)
  lines = Flavor.all.map(flavor => Line { flavor, account: account.of(flavor, press, packing) })
  Ledger {
    displaced: press.travel * grid.rows,
    extruded: press.ribbon.size,
    lines: lines.filter(line => line.account.packed > 0),
  }
}
