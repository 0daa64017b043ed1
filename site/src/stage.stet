// Where things are on the table, and the part of it that the window shows. The press's first cell
// has its top left corner at (0, 0).
import shading { Camera2d, Vec2, vec2 }

// Everything but a very long ribbon fits between these corners.
pub const top_left = vec2(-30, -30)
pub const bottom_right = vec2(312, 158)

// The plan on the card is the same size as the press, and lies straight below it.
pub const plan_corner = vec2(0, 83)

pub const wheel_x: F32 = -21
pub const wheel_half_size = vec2(3.6, 24)

// `pixel` is the size of one of the picture's pixels, in cells. In a tall window the table is
// upright: x and y change places on the way to the screen, so that the press points down.
pub data Stage { camera: Camera2d, pixel: F32, is_upright: Bool }

// Centers the table in a window of this many pixels, and backs away if it must to show `reach`.
pub fn Stage.fit(window: Vec2, reach: Vec2 = Vec2.zero()) -> Stage {
  is_upright = window.y > window.x
  pixels = turned(window, is_upright)
  wanted = bottom_right.max(reach + 3) - top_left
  pixel = max(wanted.x / pixels.x, wanted.y / pixels.y)
  size = pixels * pixel
  Stage { camera: Camera2d { top_left: top_left + (wanted - size) / 2, size }, pixel, is_upright }
}

pub fn turned(point: Vec2, is_upright: Bool) -> Vec2 {
  if is_upright { vec2(point.y, point.x) } else { point }
}

// Points in the window run from (0, 0) to (1, 1).
pub fn Stage.to_window(self, place: Vec2) -> Vec2 {
  turned((place - @camera.top_left) / @camera.size, @is_upright)
}

pub fn Stage.to_table(self, point: Vec2) -> Vec2 {
  @camera.top_left + turned(point, @is_upright) * @camera.size
}

// How much of a pixel a shape covers, given the distance to its edge, which is negative inside it.
pub fn Stage.cover(self, distance: F32) -> F32 { shading.saturate(0.5 - distance / @pixel) }

test "the whole table shows in a window of any shape, and isn't stretched" {
  for pixels in [vec2(2000, 500), vec2(600, 600)] {
    camera = Stage.fit(pixels).camera
    expect camera.top_left.x < top_left.x + 0.01 and camera.top_left.y < top_left.y + 0.01
    expect camera.top_left.x + camera.size.x > bottom_right.x - 0.01
    expect camera.top_left.y + camera.size.y > bottom_right.y - 0.01
    expect (camera.size.x / camera.size.y).is_near(pixels.x / pixels.y, 0.001)
  }
}

test "the view takes in a ribbon that outgrows the table" {
  camera = Stage.fit(vec2(1000, 600), reach: vec2(700, 200)).camera
  expect camera.top_left.x <= top_left.x and camera.top_left.x + camera.size.x > 700
}

test "in a tall window, the ribbon's side of the table is at the bottom" {
  view = Stage.fit(vec2(400, 700))
  expect view.to_window(vec2(300, 64)).y > 0.9
  expect (view.to_table(view.to_window(vec2(20, 100))) - vec2(20, 100)).length() < 0.01
}
