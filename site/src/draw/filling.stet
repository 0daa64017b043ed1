// The dough that's inside the press.
import gpu
import graphics { RenderPass }
import shading { Camera2d, Quad, Rgb, Vec2, smoothstep, srgb, vec2 }
import ../batch { Batch }
import ../grid
import ../press { Piece }
import ./paint
import ./paste { Blob, Blobs, Paste }

const pixels_per_cell = 4
const semolina = srgb(0xfff3d0)

pub fn blobs(batch: Batch) -> Blobs {
  places = batch.drift.places
  items = batch.moving().map(piece => {
    step = places[piece] - batch.drift.place_of(piece, 0)
    Blob.of(piece, batch.packing.at(piece), stretched(piece, places), step: step)
  })

  Blobs {
    items: gpu.Buffer.of(items),
    camera: Camera2d { top_left: Vec2.zero(), size: grid.size },
    width: grid.columns * pixels_per_cell,
    height: grid.rows * pixels_per_cell,
  }
}

// A piece has been drawn out toward whichever of its first neighbors it has been pulled away from.
fn stretched(piece: Piece, places: [Vec2]) -> Quad {
  (along, down) = (gap(places, piece, grid.rows), gap(places, piece, 1))
  longest = if along.length_squared() > down.length_squared() { along } else { down }
  stretch = longest.length().clamp(1, 3.5)
  forward = longest.normalize() else vec2(1, 0)
  Quad {
    center: places[piece],
    across: forward * (paste.reach * stretch),
    down: forward.perpendicular() * (paste.reach / stretch.sqrt()),
  }
}

// The way to the nearer of two opposite neighbors, since a divider may have parted it from one.
fn gap(places: [Vec2], piece: Piece, step: Int) -> Vec2 {
  ahead = places[(piece + step) % grid.cell_count] - places[piece]
  behind = places[(piece - step).floor_mod(grid.cell_count)] - places[piece]
  if ahead.length_squared() < behind.length_squared() { ahead } else { behind }
}

pub fn draw(edit pass: RenderPass, dough: Paste, face: F32) {
  bounds = paint.area(vec2(face - 1, 0), grid.size)
  pass.draw_quads(
    bounds,
    :alpha,
    quad => quad,
    (pixel, _) => color_at(dough, pixel.position_2d(), face).opaque(),
  )
}

fn color_at(dough: Paste, at: Vec2, face: F32) -> Rgb {
  here = dough.at(at)
  lean = vec2(
    dough.at(at - vec2(0.4, 0)).height() - here.height(),
    dough.at(at - vec2(0, 0.4)).height() - here.height(),
  )
  in_shade = smoothstep(4.5, -1, at.y) * 0.45
    + smoothstep(4, -1, at.x - face) * 0.35
    + smoothstep(62, 65, at.y) * 0.3
  paint.lit(here.color * (0.93 + here.grain * 0.14), lean, here.gloss()) * (1 - in_shade)
}

// Grains of semolina ride along in the dough. Stiff dough is full of them, and soft dough has none.
pub fn draw_specks(edit pass: RenderPass, pieces: Blobs, phase: F32, face: F32) {
  pass.draw_quads(
    pieces.items,
    :alpha,
    blob => speck_of(blob, phase, face),
    (pixel, _) => semolina.with_alpha(smoothstep(0.5, 0.2, (pixel.uv - 0.5).length()) * 0.5),
  )
}

// The quad is empty for a piece that has no speck.
fn speck_of(blob: Blob, phase: F32, face: F32) -> Quad {
  at = blob.quad_at(phase).center + shading.direction(blob.grain * 900) * 0.3
  has_speck = blob.grain < blob.stiffness.powi(2) * 0.3 and face < at.x < grid.size.x
  Quad.square(at, if has_speck { 0.2 + blob.stiffness * 0.14 } else { 0 })
}
