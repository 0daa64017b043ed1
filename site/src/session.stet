// Runs the world. It's large and changes on every frame, so it's kept out of the page's vars: views
// send it commands, and read its reports.
import browser
import gpu
import graphics
import shading { vec2 }
import storage
import worker
import ./command { Command }
import ./draft { Design }
import ./draw/scene { Scene }
import ./jobs { JobState }
import ./ledger { CountedWorld, Ledger }
import ./order { Order }
import ./report { Report }
import ./setup { Setup }
import ./sheet { Sheet }
import ./stage { Stage }
import ./verdict { Verdict }
import ./world { World }

// A hidden tab gets no frames, so the world never moves on by more than this many seconds at once.
const longest_frame = 0.25

live saved_setup = storage.slot<Setup?>("setup", none)
live saved_sheet = storage.slot<Sheet?>("sheet", none)
live saved_order = storage.slot<Order?>("stripes", none)

pub var has_gpu: Bool? = none
pub var latest = Report {}
pub var ledger = Ledger {}
pub var order = @saved_order.value
pub var verdict: Verdict? = none
pub var sheet: Sheet? = none
pub var job_state = JobState.idle
pub var view = Stage.fit(vec2(1, 1))

var gpus_lost = 0
var commands: List<Command> = []

pub fn send(command: Command) { @commands.push(command) }

// The page has this order at once, so that a second change before the next frame builds on it.
pub fn set_order(changed: Order?) {
  @order = changed
  send(:set_order(changed))
}

// A browser may take its GPU away, as after a long sleep, and then have none for a while.
task find_gpu {
  loop {
    @has_gpu = await gpu.start()
    if @has_gpu == true {
      await gpu.lost()
      @has_gpu = none
      @gpus_lost += 1
    }

    await sleep(2s)
  }
}

// Stopping this task ends its worker.
task answer {
  run while @job_state is :busy(job)
  restart on @job_state

  asked = copy job
  found = await worker.run(() => asked.answer())
  send(:answer(asked, found else :refusal(:no_worker)))
}

// Steps the world and draws it on every frame, for as long as the caller waits.
pub fn play(canvas: HTMLCanvasElement) {
  kept = @saved_setup.value.map(setup => Design { setup, sheet: @saved_sheet.value })
  var kept_order = @saved_order.value, saves = 0, scene = Scene.new()
  var counted = CountedWorld.new(World.resumed(kept, kept_order))
  var last_frame = await Window.next_frame(), scene_gpu = @gpus_lost
  loop {
    now = await Window.next_frame()
    seconds = min((now - last_frame) / 1000.0, longest_frame)
    last_frame = now
    counted.obey(replace(edit @commands, []))
    (@order, @job_state, @sheet) = (counted.world.order, counted.world.jobs.state, counted.sheet)

    // Saving is too slow for every frame of a sweep, so it waits for the end.
    is_new_design = not counted.world.hand.is_painting() and counted.world.history.saves != saves
    if is_new_design {
      saves = counted.world.history.saves
      @saved_setup.set(copy counted.world.history.saved?.setup)
      @saved_sheet.set(copy counted.world.history.saved?.sheet)
    }

    // A design brings its order along, in case another tab has saved a different one.
    if is_new_design or @order != kept_order {
      kept_order = @order
      @saved_order.set(kept_order)
    }

    if @has_gpu != true { continue }

    counted.step(F32(seconds))
    world = counted.world
    (@latest, @ledger, @verdict) = (Report.of(world), counted.ledger, counted.verdict)

    // All that the scene kept on a GPU is lost with it.
    if replace(edit scene_gpu, @gpus_lost) != @gpus_lost { scene = Scene.new() }
    graphics.resize_to_display(canvas)
    @view = Stage.fit(vec2(F32(canvas.width), F32(canvas.height)), reach: world.motion.reach)
    scene.draw(world, counted.verdict?.good_length, @view, canvas)
  }
}
