// Everything on the table, and how it moves with time. It holds nothing that's on the GPU.
import ./batch { Batch, ticks_per_stroke }
import ./recipes { Recipe }

const strokes_per_second: F32 = 2.2

// What's drawn trails the batch by up to one tick. `phase` is how much of that tick has been shown.
pub type World { pub readonly batch: Batch, pub readonly phase: F32 = 1 }

pub fn World.new() -> World {
  setup = Recipe.chevrons.setup()
  World { batch: Batch.new(setup.die, setup.packing) }
}

// Where the plunger's face is drawn.
pub fn World.face(self) -> F32 { @batch.face() - (1 - @phase) / F32(ticks_per_stroke) }

pub fn World.step(edit self, seconds: F32) {
  @batch.feed_ribbon(seconds * strokes_per_second)
  @phase += seconds * strokes_per_second * F32(ticks_per_stroke)
  while @phase > 1 and not @batch.is_finished() and not @batch.is_blocked() {
    @batch.tick()
    @phase -= 1
  }

  @phase = min(@phase, 1)
}
