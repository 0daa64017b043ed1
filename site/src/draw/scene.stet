// Draws the world, from the table upward.
import browser
import graphics { Frame, RenderPass }
import shading { vec2 }
import ../press { Piece }
import ../stage { Stage }
import ../tracing
import ../world { World }
import ./card { Plan }
import ./filling
import ./fittings
import ./machine
import ./marks { Mark }
import ./noodle { Noodle }
import ./paste
import ./table

pub fn draw(world: World, view: Stage, canvas: HTMLCanvasElement) {
  var frame = Frame.new(canvas)
  pieces = filling.blobs(world.batch, world.phase)
  dough = filling.knead(edit frame, pieces)
  ribbon = Noodle.of(edit frame, world.batch.ribbon, world.batch.packing)
  leftover = world.leftover.map(
    old_one => Noodle.of(edit frame, old_one.batch.ribbon, old_one.batch.packing)
  )
  plan = Plan.of(world.batch.packing, world.batch.press.die)
  traced = world.traced()
  cast = machine.cast_die(edit frame, world.batch.press.die)

  frame.render_to_screen(shading.black, (edit pass) => {
    pass.camera = view.camera
    table.draw(edit pass)
    plan.draw_card(edit pass, view)
    machine.draw_base(edit pass, view, world.face)
    plan.draw_ghost(edit pass, world.face, if traced is none { 0.04 } else { 0.15 })
    if leftover is some(noodle) {
      noodle.draw(edit pass, sliding(view, world.leftover?.seconds else 0))
    }

    ribbon.draw(edit pass, view)
    filling.draw(edit pass, dough, pieces, world.face)
    machine.draw_parts(edit pass, view, cast, world.face)
    fittings.draw_gauge(edit pass, view, world.strain)
    fittings.draw_wheel(edit pass, view, world.face)
    marks.draw(edit pass, journey_marks(world, traced) + tool_marks(world), view)
  })
}

// A view in which things seem to have been sliding off to the right for this long.
fn sliding(view: Stage, seconds: F32) -> Stage {
  var shifted = view
  shifted.camera.top_left.x -= seconds * seconds * view.camera.size.x
  shifted
}

fn journey_marks(world: World, traced: Piece?) -> List<Mark> {
  piece = traced else return []
  color = paste.color_of(Int(world.batch.packing.at(piece).flavor))
  marks.of_journey(tracing.journey(world.batch, piece, world.phase), color, world.seconds)
}

fn tool_marks(world: World) -> List<Mark> {
  hand = world.hand
  var shown = if hand.brush.tool is :metal | :carve { marks.of_die_edge() } else { [] }
  if hand.at is some(at) and hand.intent(world.face) is :drawing(corner) {
    shown.extend(marks.of_brush(hand.brush, at, corner))
  }

  if hand.at is some(at) and hand.intent(world.face) == :dyeing {
    shown.push(marks.ring(at, hand.brush.width.radius))
  }

  shown
}
