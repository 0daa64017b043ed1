import shading { Vec2, vec2 }
import ./helpers { plain, plate, soft_over_stiff }

fn flow_of(die: Die, packing: Packing) -> Flow {
  solve(Press.new(die), packing) else panic("the die is open")
}

fn speed(flow: Flow, x: F32, y: F32) -> F32 { flow.stream.velocity(vec2(x, y)).length() }

test "the middle outruns the plunger, and the edges drag" {
  flow = flow_of(plate(16), plain(:medium))
  expect 1.2 < speed(flow, 60, 32) < 1.5
  expect speed(flow, 60, 0.5) < 0.2 and speed(flow, 60, 63.5) < 0.2
}

test "dough races through the opening, and lingers in the corners" {
  flow = flow_of(plate(16), plain(:medium))
  expect speed(flow, 120, 32) > 4
  expect speed(flow, 106, 4) < 0.05 and speed(flow, 106, 60) < 0.05
}

test "soft dough overtakes stiff" {
  flow = flow_of(plate(16), soft_over_stiff())
  expect speed(flow, 50, 16) > 2 * speed(flow, 50, 48)
}

test "dough parts evenly around a divider in the middle" {
  flow = flow_of(Die.shaped(at => at.x > 100 and (at.y - 32).abs() < 2), plain(:medium))
  expect flow.stream.level_at_corner(110, 30).is_near(32.0, 0.01)
  expect flow.stream.level_at_corner(110, 30) == flow.stream.level_at_corner(128, 34)
}

test "a narrower opening or a stiffer dough takes more effort" {
  usual = flow_of(plate(16), plain(:medium)).effort
  expect flow_of(plate(8), plain(:medium)).effort > 2.0 * usual
  expect flow_of(plate(16), plain(:stiff)).effort.is_near(3.0 * usual, 0.01 * usual)
}

test "nothing flows through a closed die, even if its blocks only touch at their corners" {
  expect solve(Press.new(plate(0)), plain(:soft)) is none
  zigzag = Die.shaped(at => at.x == (if at.y.floor_mod(4) < 2 { 101 } else { 103 }))
  expect solve(Press.new(zigzag), plain(:soft)) is none
}
