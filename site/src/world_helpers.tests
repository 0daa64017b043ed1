// What the tests that command a world share.
import shading { Vec2 }
import ./command { Command }
import ./helpers { striped }
import ./jobs { Job }
import ./ledger { CountedWorld }
import ./order { Order }
import ./recipes { Recipe }
import ./world { World }

pub fn flag() -> Order { striped([(:spinach, 1), (:egg, 1), (:tomato, 1)]) }

pub fn ordered(recipe: Recipe) -> CountedWorld {
  var counted = CountedWorld.new(World.new())
  counted.obey([:cook(recipe), :set_order(flag())])
  counted
}

pub fn ask(edit counted: CountedWorld) -> Job {
  counted.obey([:work_out])
  :busy(job) = counted.world.jobs.state else panic("there's an order to work out")
  job
}

pub fn work_out(edit counted: CountedWorld) {
  job = ask(edit counted)
  counted.obey([:answer(job, job.answer())])
}

// The plunger takes the first second to draw back.
pub fn push(edit counted: CountedWorld, seconds: F32) {
  counted.obey([:push(true)])
  counted.step(1)
  counted.step(seconds)
}

pub fn run(edit world: World, seconds: Int) {
  for _ in 0..seconds * 10 { world.step(0.1) }
}

pub fn sweep(edit world: World, from: Vec2, to: Vec2) {
  for command in [Command.down(from), :move(from.mix(to, 0.5)), :move(to), :up] {
    world.obey(command)
  }
}
