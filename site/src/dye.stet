// Works backward from the ribbon that's wanted. To dye a piece is to change the flavor of the cell
// that it started in. Flavor has no effect on the flow, so the batch is then just as it would have
// been if it had been packed that way, and the card shows how to pack it.
import shading { Vec2 }
import ./batch { Batch }
import ./dough { Flavor, Packing }
import ./geometry
import ./grid
import ./stage

// A pattern can't be much finer than the slices that it's made of.
const slices_per_repeat: F32 = 6

pub table Stencil | label: Str {
  bars            | "Bars"
  twist           | "Candy twist"
  checks          | "Checks"
  wave            | "Wave"
}

// The packing, with dye on whatever a round brush passes over, on the ribbon, in the press or on
// the card.
pub fn swept(
  take packing: Packing,
  batch: Batch,
  flavor: Flavor,
  from: Vec2,
  to: Vec2,
  radius: F32,
  phase: F32,
) -> Packing {
  for piece in batch.moving() {
    place = batch.drift.place_of(piece, phase)
    if place.x < grid.size.x and geometry.line(place, from, to) < radius {
      packing.dye(piece, flavor)
    }
  }

  for cell in 0..grid.cell_count {
    if geometry.line(grid.center_of(cell) + stage.plan_corner, from, to) < radius {
      packing.dye(cell, flavor)
    }
  }

  dabs = ((to - from).length() / radius * 2).to_int_clamped(0, 999) + 1
  for k in 0..=dabs {
    for piece in batch.ribbon.pieces_near(from.mix(to, F32(k) / F32(dabs)), radius) {
      packing.dye(piece, flavor)
    }
  }

  packing
}

// The packing that puts a pattern on the whole ribbon, with plain dough everywhere else.
pub fn stenciled(batch: Batch, stencil: Stencil, flavor: Flavor) -> Packing {
  // Any dough that had yet to leave would lose its flavor, and get none of the pattern.
  proved require batch.is_finished()

  var packing = batch.packing
  for cell in 0..grid.cell_count {
    packing.dye(cell, if flavor == :egg { :spinach } else { :egg })
  }

  for strand in batch.ribbon.strands {
    for number, slice in strand.slices {
      along = (F32(number) + 0.5) / slices_per_repeat
      for index, piece in slice.pieces {
        if stencil.covers(along, slice.spot(index).across) { packing.dye(piece, flavor) }
      }
    }
  }

  packing
}

// The pattern repeats each time that `along` grows by 1, and `across` runs from 0 to 1.
fn Stencil.covers(self, along: F32, across: F32) -> Bool {
  match self {
    :bars => shading.fract(along) < 0.5
    :twist => shading.fract(along * 0.6 + across * 1.6) < 0.5
    :checks => (shading.fract(along) < 0.5) == (shading.fract(across * 1.5) < 0.5)
    :wave => (across - 0.5 - (along * 2.2).sin() * 0.24).abs() < 0.15
  }
}
