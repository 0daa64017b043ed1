// Draws the world, from the table upward.
import browser
import graphics { Frame, RenderPass }
import shading { vec2 }
import ../stage { Stage }
import ../world { World }
import ./filling
import ./machine
import ./noodle { Noodle }
import ./table

pub fn draw(world: World, canvas: HTMLCanvasElement) {
  var frame = Frame.new(canvas)
  view = Stage.fit(vec2(F32(frame.width), F32(frame.height)), reach: world.batch.ribbon.reach())
  pieces = filling.blobs(world.batch, world.phase)
  dough = filling.knead(edit frame, pieces)
  ribbon = Noodle.of(edit frame, world.batch.ribbon, world.batch.packing)
  cast = machine.cast_die(edit frame, world.batch.press.die)

  frame.render_to_screen(shading.black, (edit pass) => {
    pass.camera = view.camera
    table.draw(edit pass)
    machine.draw_base(edit pass, view, world.face())
    ribbon.draw(edit pass, view)
    filling.draw(edit pass, dough, pieces, world.face())
    machine.draw_parts(edit pass, view, cast, world.face())
  })
}
