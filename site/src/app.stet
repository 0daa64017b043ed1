// The page: it steps the world and draws it on each frame.
import browser
import gpu
import graphics
import ./draw/scene
import ./world { World }

// A hidden tab gets no frames, so the world never moves on by more than this many seconds at once.
const longest_frame = 0.25

var screen: HTMLCanvasElement? = none
var has_gpu: Bool? = none

// A browser may take its GPU away, as after a long sleep, and then have none for a while.
task find_gpu {
  loop {
    @has_gpu = await gpu.start()
    if @has_gpu == true {
      await gpu.lost()
      @has_gpu = none
    }

    await sleep(2s)
  }
}

task play {
  run while @screen is some(canvas)

  var world = World.new()
  var last_frame = await Window.next_frame()
  loop {
    now = await Window.next_frame()
    seconds = min((now - last_frame) / 1000.0, longest_frame)
    last_frame = now
    if @has_gpu != true { continue }

    world.step(F32(seconds))
    graphics.resize_to_display(canvas)
    scene.draw(world, canvas)
  }
}

view Page() {
  <main>
    <canvas
      role="img"
      aria-label="A pasta press in section, and the ribbon that it lays on the table."
      on.mount={@screen = element}
    ></canvas>
    if @has_gpu == false { <p>"This page needs WebGPU."</p> }
  </main>
}
