// Where things are on the table, and the part of it that the window shows. The press's first cell
// has its top left corner at (0, 0).
import shading { Camera2d, Vec2, vec2 }

// Everything but a very long ribbon fits between these corners.
pub const top_left = vec2(-30, -30)
pub const bottom_right = vec2(312, 158)

// The plan on the card is the same size as the press, and lies straight below it.
pub const plan_corner = vec2(0, 83)

pub const wheel_x: F32 = -21
pub const wheel_half_size = vec2(3.6, 24)

// `pixel` is the size of one of the picture's pixels, in cells.
pub data Stage { camera: Camera2d, pixel: F32 }

// Centers the table in a picture of this many pixels, and backs away if it must to show `reach`.
pub fn Stage.fit(pixels: Vec2, reach: Vec2 = Vec2.zero()) -> Stage {
  wanted = bottom_right.max(reach + 3) - top_left
  pixel = max(wanted.x / pixels.x, wanted.y / pixels.y)
  size = pixels * pixel
  Stage { camera: Camera2d { top_left: top_left + (wanted - size) / 2, size }, pixel }
}

// Points in the window run from (0, 0) to (1, 1).
pub fn Stage.to_window(self, place: Vec2) -> Vec2 { (place - @camera.top_left) / @camera.size }

pub fn Stage.to_table(self, point: Vec2) -> Vec2 { @camera.top_left + point * @camera.size }

// How much of a pixel a shape covers, given the distance to its edge, which is negative inside it.
pub fn Stage.cover(self, distance: F32) -> F32 { shading.saturate(0.5 - distance / @pixel) }

test "the whole table shows in a window of any shape, and isn't stretched" {
  for pixels in [vec2(2000, 500), vec2(600, 600)] {
    camera = Stage.fit(pixels).camera
    expect camera.top_left.x < top_left.x + 0.01 and camera.top_left.y < top_left.y + 0.01
    expect camera.top_left.x + camera.size.x > bottom_right.x - 0.01
    expect camera.top_left.y + camera.size.y > bottom_right.y - 0.01
    expect (camera.size.x / camera.size.y).is_near(pixels.x / pixels.y, 0.001)
  }
}

test "the view takes in a ribbon that outgrows the table" {
  camera = Stage.fit(vec2(1000, 600), reach: vec2(700, 200)).camera
  expect camera.top_left.x <= top_left.x and camera.top_left.x + camera.size.x > 700
}
