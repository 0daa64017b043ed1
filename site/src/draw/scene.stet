// Draws the world, from the table upward.
import browser
import graphics { Frame, RenderPass }
import shading { vec2 }
import ../stage { Stage }
import ../world { World }
import ./card { Plan }
import ./filling
import ./machine
import ./noodle { Noodle }
import ./table

pub fn draw(world: World, view: Stage, canvas: HTMLCanvasElement) {
  var frame = Frame.new(canvas)
  pieces = filling.blobs(world.batch, world.phase)
  dough = filling.knead(edit frame, pieces)
  ribbon = Noodle.of(edit frame, world.batch.ribbon, world.batch.packing)
  leftover = world.leftover.map(
    old_one => Noodle.of(edit frame, old_one.batch.ribbon, old_one.batch.packing)
  )
  plan = Plan.of(world.batch.packing, world.batch.press.die)
  cast = machine.cast_die(edit frame, world.batch.press.die)

  frame.render_to_screen(shading.black, (edit pass) => {
    pass.camera = view.camera
    table.draw(edit pass)
    plan.draw_card(edit pass, view)
    machine.draw_base(edit pass, view, world.face)
    plan.draw_ghost(edit pass, world.face, 0.05)
    if leftover is some(noodle) {
      noodle.draw(edit pass, sliding(view, world.leftover?.seconds else 0))
    }

    ribbon.draw(edit pass, view)
    filling.draw(edit pass, dough, pieces, world.face)
    machine.draw_parts(edit pass, view, cast, world.face)
  })
}

// A view in which things seem to have been sliding off to the right for this long.
fn sliding(view: Stage, seconds: F32) -> Stage {
  var shifted = view
  shifted.camera.top_left.x -= seconds * seconds * view.camera.size.x
  shifted
}
