// The metal parts of the press: the barrel, the plunger on its screw, and the bronze die.
import gpu
import graphics { Frame, RenderPass, Texture }
import shading { Camera2d, Quad, Rgb, Rgba, Vec2, noise, saturate, sin, smoothstep, srgb, vec2 }
import ../die { Die }
import ../geometry { box }
import ../grid
import ../stage { Stage }
import ./paint { layer, lit, over }

const steel = srgb(0xa9b0b4)
const bronze = srgb(0xb07a3c)
const enamel = srgb(0x23565c)
const lining = srgb(0x33383b)

const length = F32(grid.columns)
const height = F32(grid.rows)
const middle = height / 2
const wall: F32 = 6.5

// The barrel reaches this far behind the first cell, to make room for the plunger.
const back: F32 = -15
const plunger_depth: F32 = 7
const screw_length: F32 = 116

const die_start = F32(die.first_column)

const die_view = Camera2d {
  top_left: vec2(die_start - 4, 0),
  size: vec2(length - die_start + 4, height),
}

// ## Under the dough

pub fn draw_base(edit pass: RenderPass, stage: Stage, face: F32) {
  bounds = paint.area(vec2(-140, -24), vec2(length + 16, height + 24))
  pass.draw_quads(
    bounds,
    :premultiplied,
    quad => quad,
    (pixel, _) => {
      at = pixel.position_2d()
      lifted = at - paint.shadow_direction * 3.5
      shadow = paint.shadow(min(outline(lifted), screw(lifted, face)), 4.5, 0.72)
      floor = lining * (0.55 + 0.6 * smoothstep(-4, 30, at.y) + noise(at * vec2(0.05, 2.5)) * 0.15)
      over(layer(floor, stage.cover(outline(at) + 1)), shadow)
    },
  )
}

fn outline(at: Vec2) -> F32 {
  box(at, vec2(back, -wall), vec2(length + 0.3, height + wall), 3)
}

fn screw(at: Vec2, face: F32) -> F32 {
  box(at, vec2(face - screw_length, middle - 4), vec2(face - 1, middle + 4), 1.5)
}

// ## Over the dough

// The die's blocks, blurred a little so that steps become slopes.
pub fn cast_die(edit frame: Frame, shape: Die) -> Texture {
  var centers = List<Vec2>()
  for block, is_metal in shape.metal {
    if is_metal { centers.extend(with_overhangs(die.center_of(block))) }
  }

  frame.render_to_texture(160, 256, shading.transparent, (edit pass) => {
    pass.camera = die_view
    pass.draw_quads(
      gpu.Buffer.of(centers),
      :sum,
      center => Quad.square(center, 3),
      (pixel, _) => {
        shading.white.opaque() * (bell(pixel.uv.x * 3 - 1.5) * bell(pixel.uv.y * 3 - 1.5))
      },
    )
  })
}

// A block at an edge is repeated beyond it, so that the blur doesn't round it off there.
fn with_overhangs(center: Vec2) -> List<Vec2> {
  var centers: List<Vec2> = [center]
  if (center.y - middle).abs() > middle - 2 {
    centers.push(center + vec2(0, (center.y - middle).sign() * 2))
  }

  if center.x > length - 2 { centers.append(centers.map(inner => inner + vec2(2, 0))) }
  centers
}

// Copies of this curve that are 1 apart add up to 1 everywhere.
fn bell(x: F32) -> F32 {
  if x.abs() < 0.5 { 0.75 - x * x } else { (1.5 - x.abs()).powi(2) / 2 }
}

pub fn draw_parts(edit pass: RenderPass, stage: Stage, cast: Texture, face: F32) {
  bounds = paint.area(vec2(-120, -wall - 3), vec2(length + 2, height + wall + 3))
  pass.draw_quads(
    bounds,
    :premultiplied,
    quad => quad,
    (pixel, _) => {
      at = pixel.position_2d()
      over(casing(at, stage), over(plunger(at, stage, face), die_metal(at, stage, cast)))
    },
  )
}

fn solidity(cast: Texture, at: Vec2) -> F32 {
  cast.sample((at - die_view.top_left) / die_view.size).r
}

fn die_metal(at: Vec2, stage: Stage, cast: Texture) -> Rgba {
  here = solidity(cast, at)
  lean = vec2(
    solidity(cast, at - vec2(0.3, 0)) - solidity(cast, at + vec2(0.3, 0)),
    solidity(cast, at - vec2(0, 0.3)) - solidity(cast, at + vec2(0, 0.3)),
  )
  metal = lit(brushed(bronze, at), lean * 3, 0.4) * (0.35 + 0.65 * smoothstep(0.42, 0.66, here))
  shadow = paint.shadow(0.4 - solidity(cast, at - paint.shadow_direction * 0.9), 0.45, 0.6)
  inside = stage.cover(box(at, vec2(die_start - 3, -1), vec2(length + 0.3, height + 1), 0))
  over(layer(metal, stage.cover((0.42 - here) * 2.2)), shadow) * inside
}

// Fine scratches, and a broad sheen that crosses them.
fn brushed(color: Rgb, at: Vec2) -> Rgb {
  color * (0.74 + noise(at * vec2(0.12, 3.2)) * 0.16 + sin(at.x * 0.11 + at.y * 0.085 + 1) * 0.24)
}

// The lean of a cylinder that lies along the press, at this distance from its axis.
fn roundness(offset: F32, radius: F32) -> Vec2 { vec2(0, offset / radius * 1.3) }

fn plunger(at: Vec2, stage: Stage, face: F32) -> Rgba {
  thread = sin((at.x - face) * 2.4 + (at.y - middle) * 0.45)
  shaft =
    lit(steel * (0.62 + thread * 0.2), roundness(at.y - middle, 4) + vec2(thread * 0.5, 0), 0.6)

  head = box(at, vec2(face - plunger_depth, 0), vec2(face, height), 0.8)
  boss = box(at, vec2(face - plunger_depth - 2.5, middle - 8), vec2(face - 1, middle + 8), 1.2)
  groove = smoothstep(0.55, 0.25, ((at.x - face + plunger_depth / 2).abs() - 1.3).abs())
  edge = smoothstep(-0.9, 0, min(head, boss))
  metal = lit(brushed(steel, vec2(at.y, at.x - face)), roundness(at.y - middle, 40), 0.35)
    * (1.15 - groove * 0.5 - edge * 0.5)

  shadow = paint.shadow(screw(at - vec2(0, 3), face), 3, 0.6) * stage.cover(outline(at))
  over(
    layer(metal, stage.cover(min(head, boss))),
    over(layer(shaft, stage.cover(screw(at, face) + 0.25 - thread * 0.3)), shadow),
  )
}

fn walls(at: Vec2) -> F32 {
  max(outline(at), -box(at, vec2(back + 5, 0), vec2(length + 9, height), 0.8))
}

// The walls are enameled, apart from the bronze collar that holds the die.
fn casing(at: Vec2, stage: Stage) -> Rgba {
  distance = walls(at)
  outward = vec2(walls(at + vec2(0.1, 0)) - distance, walls(at + vec2(0, 0.1)) - distance) * 10
  is_collar = stage.cover(die_start - at.x)
  color = enamel.mix(brushed(bronze, at) * 0.72, is_collar)
    * (1 - smoothstep(0.5, 0.1, (at.x - die_start).abs()) * 0.7)

  from_bolt = vec2((at.x + 2).floor_mod(20.4) - 10.2 + 8, (at.y - middle).abs() - middle - wall / 2)
  bolt_lean = from_bolt * vec2(1, (at.y - middle).sign())
  bolt = layer(lit(steel * 0.8, bolt_lean, 0.8), stage.cover(from_bolt.length() - 1.3))
  body = lit(color, outward * smoothstep(-1.8, 0, distance) * 1.2, 0.45)
    * (0.6 + 0.4 * smoothstep(1.2, 2, from_bolt.length()))
  over(bolt, body.opaque()) * stage.cover(distance)
}
