// Draws the world, from the table upward.
import browser
import graphics { Frame, RenderPass, Texture }
import shading { vec2 }
import ../cache { Cache }
import ../press { Piece }
import ../stage { Stage }
import ../tracing
import ../verdict { Run }
import ../world { World }
import ./card { Plan }
import ./filling
import ./fittings
import ./machine
import ./marks { Mark }
import ./noodle { Noodle }
import ./paste { Blobs, Paste }
import ./table

// What's been sent to the GPU. Each part is kept until the world changes it, which is far less
// often than once a frame.
pub type Scene {
  plan: Cache<Int, Plan> = Cache.new(),
  filling: Cache<(Int, F32), Blobs> = Cache.new(),
  ribbon: Cache<(Int, Int), Blobs> = Cache.new(),
}

pub fn Scene.new() -> Scene { Scene {} }

pub fn Scene.draw(
  edit self,
  world: World,
  good_length: Run?,
  view: Stage,
  canvas: HTMLCanvasElement,
) {
  batch = world.batch
  @plan.refresh(world.edition, () => Plan.of(batch.packing, batch.press.die))
  @filling.refresh((world.edition, batch.face()), () => filling.blobs(batch))
  @ribbon.refresh(
    (world.edition, batch.press.travel),
    () => noodle.blobs(batch.ribbon, batch.packing),
  )

  var frame = Frame.new(canvas)
  pictures = @pictures(edit frame, world)
  (width, height) = if view.is_upright {
    (frame.height, frame.width)
  } else {
    (frame.width, frame.height)
  }

  whole = frame.render_to_texture(width, height, shading.transparent, (edit pass) => {
    @draw_table(edit pass, world, good_length, view, pictures)
  })

  // The last pass stands the table upright if it should be, and dims its corners.
  frame.render_to_screen(shading.black, (edit pass) => pass.fill(pixel => {
    dimming = (pixel.uv - 0.5).length_squared().powi(2) * 1.7
    pixel.sample(whole, stage.turned(pixel.uv, view.is_upright)).rgb() * (1 - dimming)
  }))
}

// These are drawn first, for the table's shaders to read.
data Pictures { dough: Paste, ribbon: Noodle, leftover: Noodle?, die: Texture }

fn Scene.pictures(self, edit frame: Frame, world: World) -> Pictures {
  Pictures {
    dough: @filling.value().blend(edit frame, phase: world.motion.phase),
    ribbon: Noodle.of(edit frame, world.batch.ribbon, @ribbon.value()),
    leftover: world.motion.leftover.map(leftover => {
      Noodle.of(edit frame, leftover.ribbon, noodle.blobs(leftover.ribbon, leftover.packing))
    }),
    die: machine.cast_die(edit frame, world.batch.press.die),
  }
}

fn Scene.draw_table(
  self,
  edit pass: RenderPass,
  world: World,
  good_length: Run?,
  view: Stage,
  pictures: Pictures,
) {
  traced = world.traced()
  pass.camera = view.camera
  table.draw(edit pass)
  @plan.value().draw_card(edit pass, view)
  machine.draw_base(edit pass, view, world.motion.face)
  @plan.value().draw_ghost(edit pass, world.motion.face, if traced is none { 0.04 } else { 0.15 })
  if pictures.leftover is some(leftover) {
    leftover.draw(edit pass, sliding(view, world.motion.leftover?.seconds else 0))
  }

  pictures.ribbon.draw(edit pass, view)
  filling.draw(edit pass, pictures.dough, world.motion.face)
  filling.draw_specks(edit pass, @filling.value(), world.motion.phase, world.motion.face)
  machine.draw_parts(edit pass, view, pictures.die, world.motion.face)
  fittings.draw_gauge(edit pass, view, world.motion.strain)
  fittings.draw_wheel(edit pass, view, world.motion.face)
  shown = cut_marks(world, good_length) + journey_marks(world, traced) + tool_marks(world)
  marks.draw(edit pass, shown, view)
}

// A view in which things seem to have been sliding off to the right for this long.
fn sliding(view: Stage, seconds: F32) -> Stage {
  var shifted = view
  shifted.camera.top_left.x -= seconds * seconds * view.camera.size.x
  shifted
}

fn cut_marks(world: World, good_length: Run?) -> List<Mark> {
  run = good_length else return []
  world.batch.ribbon.cuts(run.first, run.last).map(marks.of_cut)
}

fn journey_marks(world: World, traced: Piece?) -> List<Mark> {
  piece = traced else return []
  color = paste.color_of(Int(world.batch.packing.at(piece).flavor))
  marks.of_journey(
    tracing.journey(world.batch, piece, world.motion.phase),
    color,
    world.motion.seconds,
  )
}

fn tool_marks(world: World) -> List<Mark> {
  hand = world.hand
  var shown = if hand.brush.tool is :metal | :carve { marks.of_die_edge() } else { [] }
  if hand.at is some(at) and hand.intent(world.motion.face) is :drawing(corner) {
    shown.extend(marks.of_brush(hand.brush, at, corner))
  }

  if hand.at is some(at) and hand.intent(world.motion.face) == :dyeing {
    shown.push(marks.ring(at, hand.brush.width.radius))
  }

  shown
}
