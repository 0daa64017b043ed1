// The table: walnut planks, dusted with flour.
import graphics { RenderPass }
import shading { Rgb, Vec2, floor, fract, noise, sin, smoothstep, srgb, vec2 }

const dark_wood = srgb(0x4a2f1e)
const light_wood = srgb(0x7a5234)
const flour = srgb(0xeadfca)
const plank_width: F32 = 58

pub fn draw(edit pass: RenderPass) {
  pass.fill(pixel => wood(pixel.position_2d()).mix(flour, dust(pixel.position_2d())))
}

fn wood(at: Vec2) -> Rgb {
  across = at.y / plank_width + 0.68
  plank = floor(across)
  on_plank = at + vec2(plank * 131, plank * 47)
  rings = noise(on_plank * vec2(0.006, 0.05)) * 42 + on_plank.y * 0.5
  fibers = noise(on_plank * vec2(0.05, 1.9))
  tone = 0.3 + sin(rings) * 0.11 + fibers * 0.3 + sin(plank * 2.4) * 0.1
  seam = smoothstep(0.487, 0.5, (fract(across) - 0.5).abs())
  dark_wood.mix(light_wood, tone) * (1 - seam * 0.65)
}

// Flour lies in drifts, which break up into grains at their edges.
fn dust(at: Vec2) -> F32 {
  drifts = noise(at * 0.021 + 3.7) * 0.62 + noise(at * 0.07) * 0.26 + noise(at * 0.3) * 0.12
  thickness = smoothstep(0.45, 0.95, drifts) * smoothstep(60, 190, at.x)
  grains = noise(at.rotate(vec2(1.7, 1.1))) * noise(at.rotate(vec2(0.8, -2.3)))
  thickness * thickness * 0.2
    + smoothstep(0.5, 0.9, grains + thickness * 0.3) * (0.04 + thickness * 0.35)
}
