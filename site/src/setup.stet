// All that the pasta maker decides before she pushes.
import json { Json }
import ./die { Die }
import ./dough { Packing }
import ./grid

pub data Setup { packing: Packing, die: Die }
Setup is Json

// They differ at most in the dough that's under metal, where there are no pieces.
pub fn Setup.has_same_pieces(self, other: Setup) -> Bool {
  @die == other.die and every cell in 0..grid.cell_count {
    @die.is_metal(cell) or @packing.at(cell) == other.packing.at(cell)
  }
}
