import shading { vec2 }
import ./brush { Brush }
import ./world { World }
import ./world_helpers { run, sweep }

test "the plunger moves only while it's pushed, and faster in a hurry" {
  var world = World.new()
  world.obey(:repack)
  run(edit world, 3)
  expect world.motion.face == 0
    and world.batch.press.ribbon.is_empty()
    and world.motion.leftover is none

  world.obey(:push(true))
  run(edit world, 2)
  expect world.motion.face.is_near(4.4, 0.01)
  world.obey(:hurry(true))
  run(edit world, 1)
  expect world.motion.face.is_near(11, 0.01)
  world.obey(:push(false))
  run(edit world, 1)
  expect world.motion.face.is_near(11, 0.01)
}

test "the ribbon is the same at any frame rate" {
  var smooth = World.new(), jerky = World.new()
  for _ in 0..240 { smooth.step(1.0 / 60.0) }
  for _ in 0..16 { jerky.step(0.25) }
  expect smooth.batch.press == jerky.batch.press
  expect smooth.batch.ribbon.strands[0].slices == jerky.batch.ribbon.strands[0].slices
}

test "holding the plunger pushes it by hand" {
  var world = World.new()
  world.obey(:repack)
  run(edit world, 3)
  world.obey(:down(vec2(-20, 32)))
  run(edit world, 2)
  world.obey(:up)
  run(edit world, 2)
  expect world.motion.face.is_near(4.4, 0.01) and world.traced() is none
}

test "the gauge rests at zero, rises with a push, and is in the red only against a closed die" {
  var world = World.new()
  expect 0.2 < world.motion.strain < 0.6
  world.obey(:take_up(Brush { tool: :metal }))
  sweep(edit world, vec2(124, 10), vec2(124, 32))
  run(edit world, 3)
  expect world.motion.strain < 0.01

  world.obey(:down(vec2(-21, 12)))
  run(edit world, 2)
  expect world.motion.strain > 0.85 and world.motion.face == 0
}
