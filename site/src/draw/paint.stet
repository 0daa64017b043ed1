// Light and shade that all the shaders share. A shape is given as the distance to its edge, which
// is negative inside it.
import gpu
import shading { Quad, Rgb, Rgba, Vec2, Vec3, saturate, smoothstep, vec2, vec3 }

// The window is up and to the left, so shadows fall down and to the right.
const toward_light = vec3(-0.42, -0.56, 0.714)
const halfway_to_eye = vec3(-0.227, -0.302, 0.926)
pub const shadow_direction = vec2(0.6, 0.8)
const shadow_color = shading.rgb(0.03, 0.012, 0.004)

// A single quad between two corners, for a shader that draws one thing.
pub fn area(top_left: Vec2, bottom_right: Vec2) -> gpu.Buffer<Quad> {
  gpu.Buffer.of([Quad.rectangle((top_left + bottom_right) / 2, bottom_right - top_left, 0)])
}

// Lights a surface whose normal leans this way from straight up. A flat one keeps its color.
pub fn lit(color: Rgb, lean: Vec2, gloss: F32) -> Rgb {
  normal = Vec3.of(lean, 1).normalize_or_zero()
  shine = saturate(normal.dot(halfway_to_eye)).powi(48)
  color * (0.36 + 0.9 * saturate(normal.dot(toward_light))) + shading.gray(shine * gloss)
}

// A shadow whose edge fades over `blur` on each side.
pub fn shadow(distance: F32, blur: F32, depth: F32) -> Rgba {
  layer(shadow_color, smoothstep(blur, -blur, distance) * depth)
}

// Layers are premultiplied, so they're drawn with the blend of that name.
pub fn layer(color: Rgb, cover: F32) -> Rgba { color.opaque() * cover }

pub fn over(front: Rgba, back: Rgba) -> Rgba { front + back * (1 - front.a) }
