import ./helpers
import ./world { World }
import ./world_helpers { run }

test "left alone, it goes on to the next recipe" {
  set_time_limit(120s)
  var world = World.new()
  run(edit world, 35)
  expect world.source == :recipe(:tricolore)
    and world.motion.is_pushing
    and 0 < world.motion.face < 10
}

test "once someone has taken over, a finished ribbon stays until she pushes again" {
  set_time_limit(120s)
  var world = World.new()
  world.obey(:hurry(true))
  run(edit world, 20)
  expect world.source == :recipe(:chevrons)
    and world.batch.is_finished()
    and not world.motion.is_pushing
  expect world.batch.ribbon.strands.all(strand => strand.shown == strand.length())

  world.obey(:push(true))
  expect world.batch.press.travel == 0 and world.motion.is_pushing
}

test "the tour runs on a later visit only if she left no order" {
  set_time_limit(120s)
  order = each(none, some(helpers.striped([(:egg, 1), (:ink, 1)])))
  var world = World.resumed(none, order)
  world.step(40)
  expect world.order == order
  expect world.source == :recipe(if order is none { :tricolore } else { :chevrons })
}
