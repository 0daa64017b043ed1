import shading { vec2 }
import ./brush { Width }
import ./die { Die }
import ./helpers { pressed, pressed_recipe }
import ./recipes { Recipe }
import ./tracing

fn flavor_at(pressing: Batch, place: Vec2) -> Flavor? {
  pressing.packing.at(try tracing.piece_at(pressing, place, 1)).flavor
}

test "a press that's packed as a stencil says gives that pattern, even with soft and stiff doughs" {
  set_time_limit(120s)
  setup = Recipe.race.setup()
  first = pressed(setup.die, setup.packing)
  second = pressed(setup.die, stenciled(first, :bars, :beet))
  expect second.press == first.press

  var bars = List<Flavor>()
  for slice in second.ribbon.strands[0].slices {
    flavors = slice.pieces.map(piece => second.packing.at(piece).flavor)
    expect flavors.all(flavor => flavor == flavors[0])
    if bars.last() != flavors[0] { bars.push(flavors[0]) }
  }

  // There are 88 slices, and three make a bar.
  expect bars.size == 30 and bars[..2] == [:beet, :egg]
}

test "dye goes where the brush passes, on the ribbon, in the press or on the card" {
  plain = pressed_recipe(:blank, 30)
  for start in [vec2(132, 26), vec2(70, 26), vec2(70, 83 + 26)] {
    var dyed = copy plain
    expect dyed.redye(swept(plain.packing, plain, :ink, start, start + vec2(0, 6), 3, 1))
    expect flavor_at(dyed, start) == :ink and flavor_at(dyed, start + vec2(0, 8)) == :ink
    expect flavor_at(dyed, start + vec2(0, 11)) == :egg
    expect flavor_at(dyed, start + vec2(8, 4)) == :egg
  }

  expect swept(plain.packing, plain, :ink, vec2(280, 0), vec2(290, 0), 3, 1) == plain.packing
}

test "a packing of a different firmness isn't a dye" {
  setup = Recipe.blank.setup()
  var pressing = Batch.new(setup.die, setup.packing)
  expect not pressing.redye(Recipe.race.setup().packing)
  expect pressing.packing == setup.packing
}

// So little leaves by the slit that its strand is only a piece or two across.
test "the fine brush dyes the edge of a strand that only trickles out" {
  die = Die.shaped(at => at.x > 100 and not (4 < at.y < 34 or 56 < at.y < 60))
  var pressing = pressed(die, helpers.plain(), 30)
  strand = copy pressing.ribbon.strands[1]
  section = pressing.ribbon.section(strand, strand.shown * 0.8)
  edge = section.center + section.across * 0.95
  expect flavor_at(pressing, edge) == :egg
  expect pressing.redye(swept(pressing.packing, pressing, :ink, edge, edge, Width.fine.radius, 1))
  expect flavor_at(pressing, edge) == :ink
}
