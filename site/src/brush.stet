// The tools, and what a sweep of one does to the packing or the die.
import shading { Vec2, vec2 }
import ./die
import ./dough { Dough }
import ./geometry
import ./grid
import ./setup { Setup }
import ./stage

pub table Tool | label: Str | hint: Str {
  trace        | "Trace"    | "Touch the ribbon to see where it began. Hold the wheel to push by hand."
  pack         | "Pack"     | "Draw in the barrel or on the card to pack it with dough. Then push."
  metal        | "Metal"    | "Draw metal in the die, to narrow the nozzle or add a divider. Then push."
  carve        | "Carve"    | "Carve metal out of the die, to widen the nozzle or cut another. Then push."
  dye          | "Dye"      | "Paint the ribbon that you want, and the card shows how to pack for it. Stencils need a finished one."
}

pub table Width | label: Str | radius: F32 {
  fine          | "Fine"     | 1.45
  middling      | "Middling" | 3.2
  broad         | "Broad"    | 7.5
}

// A mirrored brush draws on both sides of the barrel's axis at once.
pub data Brush {
  tool: Tool = :trace,
  dough: Dough = Dough { flavor: :beet },
  width: Width = :middling,
  is_mirrored: Bool = true,
}

// Where the press's first cell is, in whichever of the press and the card this place is on.
pub fn corner_under(place: Vec2) -> Vec2? {
  [Vec2.zero(), stage.plan_corner].first_where(
    corner => geometry.box(place - corner, Vec2.zero(), grid.size, 0) < 7
  )
}

pub fn mirrored(at: Vec2) -> Vec2 { vec2(at.x, grid.size.y - at.y) }

// `from` and `to` are measured from the press's first cell.
pub fn Brush.sweep(self, edit setup: Setup, from: Vec2, to: Vec2) {
  match @tool {
    :trace | :dye => {}
    :pack => {
      for cell in 0..grid.cell_count {
        if @covers(grid.center_of(cell), from, to) { setup.packing.put(cell, @dough) }
      }
    }
    :metal | :carve => {
      for block in 0..die.block_count {
        if @covers(die.center_of(block), from, to) { setup.die.put(block, @tool == :metal) }
      }
    }
  }
}

fn Brush.covers(self, at: Vec2, from: Vec2, to: Vec2) -> Bool {
  geometry.line(at, from, to) < @width.radius
    or (@is_mirrored and geometry.line(mirrored(at), from, to) < @width.radius)
}
