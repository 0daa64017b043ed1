import ./helpers

fn places(thread: Thread) -> List<Vec2> { thread.knots.map(knot => knot.place()) }

test "a thread goes straight through places that are near and clear" {
  var thread = Thread.new(helpers.slit(30, 32), cell_at(100, 30))
  expect thread.lead_to(vec2(103.25, 31)) and thread.lead_to(vec2(106, 30.75))
  expect places(thread) == [vec2(100.5, 30.5), vec2(103.25, 31), vec2(106, 30.75)]
}

test "it goes round by the slit, and never into the plate" {
  var thread = Thread.new(helpers.slit(30, 32), cell_at(108, 10))
  expect not thread.lead_to(vec2(111, 10)) and thread.knots.size == 1
  expect thread.lead_to(vec2(128, 31.5))
  expect places(thread).all(place => place.x < 110 or 30 < place.y < 32)
  expect places(thread).last() == vec2(128, 31.5) and thread.knots.size <= 12
}

test "it can't be led into a pocket in the metal" {
  var thread = Thread.new(Die.shaped(at => 110 < at.x < 112), cell_at(109, 10))
  expect not thread.lead_to(vec2(112.5, 10.5))
}

test "a start down the wrong channel is cut off" {
  var thread = Thread.new(Die.shaped(at => at.x > 110 and 30 < at.y < 32), cell_at(106, 30))
  for place in [vec2(109.5, 29.5), vec2(113, 29), vec2(117, 29), vec2(120, 33)] {
    expect thread.lead_to(place)
  }

  expect places(thread).all(place => place.x < 110 or place.y > 32)
}
