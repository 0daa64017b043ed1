// The order: the stripes that the pasta maker wants, from the top of each opening down.
import json { Json }
import ./dough { Flavor }

pub const fewest_stripes = 2
pub const most_stripes = 7
pub const most_parts = 9

pub type Parts = Int where 1 <= it <= most_parts

pub data Stripe { flavor: Flavor, parts: Parts }
Stripe is Json

pub type Order { pub readonly list: List<Stripe> }
  where fewest_stripes <= list.size <= most_stripes and first_repeat(list) is none

pub Order is Json

pub fn Order.from_list(list: [Stripe]) -> Order? {
  claim (result is not none)
    == (2 <= list.size <= 7 and every k in 1..list.size { list[k - 1].flavor != list[k].flavor })
  claim if result is some(order) { order.list == list }

  if fewest_stripes <= list.size <= most_stripes and first_repeat(list) is none {
    Order { list }
  } else {
    none
  }
}

// The position of the first stripe that has the flavor of the one above it.
pub fn first_repeat(list: [Stripe]) -> Int? {
  for k in 1..list.size {
    if list[k - 1].flavor == list[k].flavor { return k }
  }

  none
}

// The flavors of a course's layers: one for each stripe, in order, repeated for each opening.
pub fn Order.layers(self, openings: Size) -> List<Flavor> {
  List.filled_by(@list.size * openings, layer => @list[layer % @list.size].flavor)
}

pub fn Order.parts(self) -> Int { @parts_above(@list.size) }

pub fn Order.parts_above(self, position: Size) -> Int {
  @list[..position].sum(stripe => Int(stripe.parts))
}

// The position of the stripe that a piece belongs to, if it has this index among `count` that are
// evenly spaced across a strand.
pub fn Order.under(self, index: Size, count: Size) -> Size {
  require index < count

  // The piece's middle is (index + 1/2) / count of the way across. A border goes with the later
  // stripe.
  claim result < @list.size
  claim @parts_above(result) * 2 * count
    <= (2 * index + 1) * @parts()
    < @parts_above(result + 1) * 2 * count

  part = (2 * index + 1) * @parts() / (2 * count)
  for position in 1..@list.size {
    if part < @parts_above(position) { return position - 1 }
  }

  @list.size - 1
}
