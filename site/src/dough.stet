// The doughs, and how they're packed into the press.
import json { Json }
import shading { Vec2 }
import ./grid { Cell }

pub table Flavor | label: Str  | hex: u32 {
  egg            | "Egg"       | 0xf6dfa4
  saffron        | "Saffron"   | 0xf4ab2a
  tomato         | "Tomato"    | 0xd9482b
  beet           | "Beet"      | 0xa3245f
  spinach        | "Spinach"   | 0x5c9440
  ink            | "Squid ink" | 0x2b2a38
}

// Stiffness is how hard a dough resists being sheared.
pub table Firmness | label: Str | stiffness: F64 {
  soft             | "Soft"     | 0.3
  medium           | "Medium"   | 1.0
  stiff            | "Stiff"    | 3.0
}

pub data Dough { flavor: Flavor, firmness: Firmness = :medium }
Dough is Json

// The dough that starts in each cell. A cell that the die fills with metal ignores its dough.
pub type Packing { pub readonly doughs: List<Dough> } where doughs.size == grid.cell_count
pub Packing is Json

pub fn Packing.by_cell(choose: fn(Cell) -> Dough) -> Packing {
  Packing { doughs: List.filled_by(grid.cell_count, cell => choose(cell)) }
}

// Packs each cell with the dough that's chosen for its center.
pub fn Packing.shaped(choose: fn(Vec2) -> Dough) -> Packing {
  Packing.by_cell(cell => choose(grid.center_of(cell)))
}

pub fn Packing.at(self, cell: Cell) -> Dough { @doughs[cell] }

pub fn Packing.put(edit self, cell: Cell, dough: Dough) { @doughs[cell] = dough }

pub fn Packing.dye(edit self, cell: Cell, flavor: Flavor) { @doughs[cell].flavor = flavor }

pub fn Packing.is_as_firm_as(self, other: Packing) -> Bool {
  @doughs.map(dough => dough.firmness) == other.doughs.map(dough => dough.firmness)
}
