// Shows the world on the canvas, whenever the browser has a GPU to draw with.
import browser
import gpu
import graphics
import shading { vec2 }
import ./draw/scene { Scene }
import ./stage { Stage }
import ./verdict { Run }
import ./world { World }

// This is none while the page is looking for one.
pub var has_gpu: Bool? = none

// The part of the table that was last drawn.
pub var view = Stage.fit(vec2(1, 1))

var gpus_lost = 0

// A browser may take its GPU away, as after a long sleep, and then have none for a while.
task find_gpu {
  loop {
    @has_gpu = await gpu.start()
    if @has_gpu == true {
      await gpu.lost()
      @has_gpu = none
      @gpus_lost += 1
    }

    await sleep(2s)
  }
}

// A scene, and how many GPUs had been lost when it was made.
pub type Display { scene: Scene, gpus_lost: Int }

pub fn blank() -> Display { Display { scene: Scene.new(), gpus_lost: @gpus_lost } }

pub fn draw(edit display: Display, world: World, good_length: Run?, canvas: HTMLCanvasElement) {
  // All that a scene kept on a GPU is lost with it.
  if display.gpus_lost != @gpus_lost { display = blank() }
  graphics.resize_to_display(canvas)
  @view = Stage.fit(vec2(F32(canvas.width), F32(canvas.height)), reach: world.motion.reach)
  display.scene.draw(world, good_length, @view, canvas)
}
