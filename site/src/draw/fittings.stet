// The pressure gauge on top of the press, and the wheel that drives its screw.
import graphics { RenderPass }
import shading { Rgb, Rgba, Vec2, direction, fract, smoothstep, srgb, vec2 }
import ../geometry { box, line }
import ../grid
import ../stage { Stage }
import ./paint { layer, lit, over }

const brass = srgb(0xc99a45)
const dial = srgb(0xf5eedd)
const black = srgb(0x241d18)
const red = srgb(0xd23a22)

const gauge_center = vec2(110, -18)
const gauge_radius: F32 = 9.5

// The needle swings this many radians to each side of straight up.
const swing: F32 = 2.2

// `strain` runs from 0 to 1.
pub fn draw_gauge(edit pass: RenderPass, view: Stage, strain: F32) {
  bounds = paint.area(gauge_center - 16, gauge_center + vec2(16, 11.6))
  pass.draw_quads(
    bounds,
    :premultiplied,
    quad => quad,
    (pixel, _) => gauge(pixel.position_2d() - gauge_center, view, strain),
  )
}

fn gauge(at: Vec2, view: Stage, strain: F32) -> Rgba {
  shadow = paint.shadow((at - paint.shadow_direction * 2).length() - gauge_radius, 2.5, 0.6)
  stem = layer(
    lit(brass * 0.7, vec2(at.x * 0.6, 0), 0.6),
    view.cover(box(at, vec2(-2, 0), vec2(2, 12), 0)),
  )
  rim = lit(brass, at.normalize_or_zero() * (at.length() - gauge_radius + 0.8) * 1.3, 0.8)
  face = dial_color(at, view, strain).mix(rim, view.cover(gauge_radius - 1.6 - at.length()))
  over(layer(face, view.cover(at.length() - gauge_radius)), over(stem, shadow))
}

fn dial_color(at: Vec2, view: Stage, strain: F32) -> Rgb {
  reading = at.x.atan2(-at.y) / swing / 2 + 0.5
  on_scale = view.cover((at.length() - 6.2).abs() - 0.8) * shading.step((reading - 0.5).abs(), 0.51)
  tick = view.cover((fract(reading * 10 + 0.5) - 0.5).abs() * 2.7 - 0.16)
  scale = dial.mix(red, on_scale * shading.step(0.85, reading)).mix(black, on_scale * tick)

  pointing = vec2(0, -1).rotate(direction((strain * 2 - 1) * swing))
  needle = min(line(at, pointing * -1.8, pointing * 6.2) - 0.36, at.length() - 1)
  under_rim = smoothstep(5.5, 9, (at - paint.shadow_direction * 0.8).length()) * 0.5
  scale.mix(black, view.cover(needle)) * (1 - under_rim)
}

// The wheel is seen from its edge, so its grips roll by as it turns.
pub fn draw_wheel(edit pass: RenderPass, view: Stage, face: F32) {
  center = vec2(stage.wheel_x, grid.size.y / 2)
  bounds = paint.area(center - vec2(10, 30), center + vec2(10, 33))
  pass.draw_quads(
    bounds,
    :premultiplied,
    quad => quad,
    (pixel, _) => wheel(pixel.position_2d() - center, view, face),
  )
}

fn wheel(at: Vec2, view: Stage, face: F32) -> Rgba {
  size = stage.wheel_half_size
  angle = (at.y / size.y).clamp(-0.999, 0.999).asin()
  grip = (angle * 22 + face * 5).sin()
  lean = vec2((at.x / size.x).powi(3), angle * 0.8 + grip * 0.45)
  rim = layer(lit(brass * (0.75 + grip * 0.12), lean, 0.6), view.cover(box(at, -size, size, 2.4)))
  hub = layer(
    lit(brass * 0.5, vec2(0, at.y / 6), 0.4),
    view.cover(box(at, vec2(0, -7), vec2(6.2, 7), 0.5)),
  )
  shadow = paint.shadow(box(at - paint.shadow_direction * 3, -size, size, 3), 3, 0.6)
  over(rim, over(hub, shadow))
}
