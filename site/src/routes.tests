import shading
import ./die { Die }
import ./dough { Dough, Firmness, Packing }
import ./flow
import ./press { Press }

// The rows of the last column that dough can reach. This floods the press from the plunger's face,
// and shares nothing with the flow, its routes or the die's openings.
fn ways_out(die: Die) -> List<Int> {
  var seen = Set<(Int, Int)>(), waiting: List<(Int, Int)> = [(0, 0)]
  while waiting.pop() is some((x, y)) {
    if not (0 <= x < 128 and 0 <= y < 64) or die.is_metal(x * 64 + y) or seen.has((x, y)) {
      continue
    }

    seen.add((x, y))
    waiting.extend([(x - 1, y), (x, y - 1), (x, y + 1), (x + 1, y)])
  }

  List.filled_by(64, row => row).filter(row => seen.has((127, row)))
}

fn has_way_out(die: Die) -> Bool { not ways_out(die).is_empty() }

fn scatter(at: shading.Vec2, seed: Int) -> F32 {
  shading.random(seed * 100_000 + at.x.to_int_clamped(0, 128) * 64 + at.y.to_int_clamped(0, 64))
}

// Random blocks stop letting dough through at about this density, so these dies are mazes, and
// some of them are sealed.
test "the plunger can move exactly when the die has a way out" {
  set_time_limit(120s)
  var sealed = 0
  for seed in 0..60 {
    die = Die.shaped(at => scatter(at, seed) < 0.3 + F32(seed % 20) * 0.01)
    packing = Packing.shaped(at => Dough {
      flavor: :egg,
      firmness: Firmness.all[(scatter(at / 6, seed + 1) * 3).to_int_clamped(0, 2)],
    })

    var packed = Press.new(die)
    routes = flow.solve(packed, packing).map(found => through(found.stream, 0)) else []
    expect packed.push(routes) == has_way_out(die)
    if not has_way_out(die) { sealed += 1 }
  }

  expect 10 < sealed < 50
}

// A piece that left by a row with no opening would never reach the table, and one that left by a
// row with two would be there twice.
test "each row that dough can leave by is in just one opening" {
  set_time_limit(120s)
  for seed in 0..120 {
    die = Die.shaped(at => scatter(at, seed) < F32(seed % 24) * 0.02)
    rows = die.openings().flat_map(opening => {
      List.filled_by(64, row => Row(row)).filter(row => opening.has(row))
    })

    expect rows.map(row => Int(row)) == ways_out(die)
  }
}

test "routes run straight if the dough moves as one" {
  expect through(Stream.rigid(), 80)[9] == List.filled_by(48, k => grid.cell_at(80 + k, 9))
}
