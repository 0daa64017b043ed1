// The account of each flavor: how many pieces of it were packed, and where they are now.
import ./die { Die }
import ./dough { Flavor, Packing }
import ./grid { Cell }
import ./press { Piece, Press }

pub data Account { packed: Int, in_press: Int, in_ribbon: Int }

// Each figure is a plain count of this flavor's pieces.
pub spec fn Account.is_true(self, flavor: Flavor, press: Press, packing: Packing) -> Bool {
  @packed == packed_count(flavor, press.die, packing)
    and @in_ribbon == press.ribbon.count(piece => packing.at(piece).flavor == flavor)
    and @in_press
      == press.cells.filter_map(piece => piece).count(piece => packing.at(piece).flavor == flavor)
}

pub spec fn packed_count(flavor: Flavor, die: Die, packing: Packing) -> Int {
  clear_cells(die).count(cell => packing.at(cell).flavor == flavor)
}

fn clear_cells(die: Die) -> List<Cell> {
  claim every cell: Cell { result.count_of(cell) == Int(not die.is_metal(cell)) }

  List.filled_by(grid.cell_count, cell => Cell(cell)).filter(cell => not die.is_metal(cell))
}

pub fn of(flavor: Flavor, press: Press, packing: Packing) -> Account {
  claim result.is_true(flavor, press, packing)

  // The three are counted separately, and no flavor is ever lost or gained.
  claim result.in_press + result.in_ribbon == result.packed

  proof adds_up(flavor, press, packing)
  Account {
    packed: count(clear_cells(press.die), flavor, packing),
    in_press: count(press.cells.filter_map(piece => piece), flavor, packing),
    in_ribbon: count(press.ribbon, flavor, packing),
  }
}

fn count(pieces: [Piece], flavor: Flavor, packing: Packing) -> Int {
  pieces.count(piece => packing.at(piece).flavor == flavor)
}

proof fn adds_up(flavor: Flavor, press: Press, packing: Packing) {
  claim press.cells.filter_map(piece => piece).count(piece => packing.at(piece).flavor == flavor)
      + press.ribbon.count(piece => packing.at(piece).flavor == flavor)
    == packed_count(flavor, press.die, packing)

  packed = clear_cells(press.die)
  in_press = press.cells.filter_map(piece => piece)
  prove every piece: Piece {
    in_press.count_of(piece) == press.cells.count_of(some(piece))
  } by {
    counts_alike(press.cells, piece)
  }

  prove is_permutation(in_press + press.ribbon, packed)
}

proof fn counts_alike(cells: [Piece?], piece: Piece) {
  claim cells.filter_map(content => content).count_of(piece) == cells.count_of(some(piece))

  if cells.size > 0 { counts_alike(cells[..cells.size - 1], piece) }
}

// Trades between cells change no figure, so an account is true until another piece leaves.
pub proof fn stays_true(
  account: Account,
  flavor: Flavor,
  was: Press,
  now: Press,
  packing: Packing,
) {
  require account.is_true(flavor, was, packing) and now.die == was.die and now.ribbon == was.ribbon
  claim account.is_true(flavor, now, packing)

  // Both times, what's in the press is what was packed, less what has left.
  adds_up(flavor, was, packing)
  adds_up(flavor, now, packing)
}
