// The account of each flavor: how many pieces of it were packed, and where they are now.
import ./dough { Flavor, Packing }
import ./grid { Cell }
import ./press { Piece, Press }

pub data Account { packed: Int, in_press: Int, in_ribbon: Int }

pub fn of(flavor: Flavor, press: Press, packing: Packing) -> Account {
  // The three are counted separately, and no flavor is ever lost or gained.
  claim result.in_press + result.in_ribbon == result.packed
  claim result.in_ribbon == press.ribbon.count(piece => packing.at(piece).flavor == flavor)
  claim result.in_press
    == press.cells.filter_map(piece => piece).count(piece => packing.at(piece).flavor == flavor)

  packed =
    List.filled_by(grid.cell_count, cell => Cell(cell)).filter(cell => not press.die.is_metal(cell))
  in_press = press.cells.filter_map(piece => piece)
  prove every piece: Piece { packed.count_of(piece) == Int(not press.die.is_metal(piece)) }
  prove every piece: Piece {
    in_press.count_of(piece) == press.cells.count_of(some(piece))
  }

  prove is_permutation(in_press + press.ribbon, packed)
  Account {
    packed: count(packed, flavor, packing),
    in_press: count(in_press, flavor, packing),
    in_ribbon: count(press.ribbon, flavor, packing),
  }
}

fn count(pieces: [Piece], flavor: Flavor, packing: Packing) -> Int {
  pieces.count(piece => packing.at(piece).flavor == flavor)
}
