// Distances to simple shapes.
import shading { Vec2, saturate }

// To the edge of a box with rounded corners. It's negative inside.
pub fn box(at: Vec2, top_left: Vec2, bottom_right: Vec2, rounding: F32) -> F32 {
  beyond = (at - (top_left + bottom_right) / 2).abs() - (bottom_right - top_left) / 2 + rounding
  beyond.max(Vec2.zero()).length() + min(max(beyond.x, beyond.y), 0) - rounding
}

// To the line between two points.
pub fn line(at: Vec2, from: Vec2, to: Vec2) -> F32 {
  along = saturate((at - from).dot(to - from) / max((to - from).length_squared(), 0.0001))
  (at - from.mix(to, along)).length()
}
