// Turns separate pieces into smooth dough. Each piece adds a soft blob to its flavor's channel of a
// picture, and at each pixel the strongest flavor shows. So edges are curved but crisp, and two
// flavors never turn to mud.
import gpu
import graphics { Extent, Frame, Texture }
import shading { Camera2d, Quad, Rgb, Rgba, Vec2, rgba, saturate, srgb }
import ../dough { Dough, Flavor }
import ../press { Piece }

const colors: [Rgb; 6] = [
  srgb(Flavor.egg.hex),
  srgb(Flavor.saffron.hex),
  srgb(Flavor.tomato.hex),
  srgb(Flavor.beet.hex),
  srgb(Flavor.spinach.hex),
  srgb(Flavor.ink.hex),
]

pub fn color_of(flavor: Int) -> Rgb { colors[flavor.clamp(0, 5)] }

// A blob fades out at this many times the distance between pieces.
pub const reach: F32 = 3.2

// `step` is how far the blob moved in the last tick. `flavor` is the number of a channel, and
// `stiffness` and `grain` run from 0 to 1.
pub data Blob { quad: Quad, step: Vec2, flavor: F32, stiffness: F32, grain: F32 }

// Each piece has a slightly different shade, which shows the flow even in dough of one flavor.
pub fn Blob.of(piece: Piece, dough: Dough, quad: Quad, step: Vec2 = Vec2.zero()) -> Blob {
  Blob {
    quad,
    step,
    flavor: F32(Int(dough.flavor)),
    stiffness: F32(Int(dough.firmness)) / 2,
    grain: shading.random(piece),
  }
}

// Where the blob was, as `phase` goes from 0 to 1 over the last tick.
pub fn Blob.quad_at(self, phase: F32) -> Quad {
  Quad { ..@quad, center: @quad.center - @step * (1 - phase) }
}

// Blobs, with the part of their plane that's blended and the size of the picture that's made of it.
pub data Blobs { items: gpu.Buffer<Blob>, camera: Camera2d, width: Extent, height: Extent }

// The first picture has four flavors. The second has the other two, the stiffness and the grain.
pub data Paste { first: Texture, second: Texture, camera: Camera2d }

pub fn Blobs.blend(self, edit frame: Frame, phase: F32 = 1) -> Paste {
  Paste {
    first: @add_up(
      edit frame,
      phase,
      blob => rgba(blob.share(0), blob.share(1), blob.share(2), blob.share(3)),
    ),
    second: @add_up(
      edit frame,
      phase,
      blob => rgba(blob.share(4), blob.share(5), blob.stiffness, blob.grain),
    ),
    camera: @camera,
  }
}

fn Blobs.add_up(self, edit frame: Frame, phase: F32, channels: pure fn(Blob) -> Rgba) -> Texture {
  frame.render_to_texture(@width, @height, shading.transparent, (edit pass) => {
    pass.camera = @camera
    pass.draw_quads(
      @items,
      :sum,
      blob => blob.quad_at(phase),
      (pixel, blob) => channels(blob) * strength(pixel.uv),
    )
  })
}

fn Blob.share(self, channel: F32) -> F32 { saturate(1 - (@flavor - channel).abs()) }

// A narrow peak, with a faint skirt that fills any gap between pieces.
fn strength(uv: Vec2) -> F32 {
  nearness = saturate(1 - (uv * 2 - 1).length_squared())
  nearness.powi(6) + nearness * 0.01
}

// `purity` is 1 in the middle of one flavor, and about a half where two meet.
pub data Sample { color: Rgb, stiffness: F32, grain: F32, purity: F32 }

pub fn Paste.at(self, place: Vec2) -> Sample {
  uv = (place - @camera.top_left) / @camera.size
  (first, second) = (@first.sample(uv), @second.sample(uv))
  amounts = [first.r + 0.0001, first.g, first.b, first.a, second.r, second.g]
  total = amounts[0] + first.g + first.b + first.a + second.r + second.g
  var color = shading.black, votes: F32 = 0, purity: F32 = 0
  for k in 0..6 {
    share = amounts[k] / total
    color += colors[k] * share.powi(7)
    votes += share.powi(7)
    purity += share * share
  }

  Sample { color: color / votes, stiffness: second.b / total, grain: second.a / total, purity }
}

// There's a slight groove between flavors, and stiff dough is lumpy.
pub fn Sample.height(self) -> F32 { @purity * 0.55 + @grain * (0.1 + @stiffness * 0.7) }

// Soft dough is wet, and shines.
pub fn Sample.gloss(self) -> F32 { 0.22 - @stiffness * 0.2 }
