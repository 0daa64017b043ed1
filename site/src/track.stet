// The winding line across the table that the ribbon slides along.
import math { pi }
import shading { Vec2, direction, vec2 }

// The ribbon turns back before it passes these, unless it's too wide to turn in time.
const top: F32 = -22
const bottom: F32 = 150

// The points are one cell apart.
pub type Track { points: List<Bearing> }

// `forward` is a unit vector.
pub data Bearing { at: Vec2, forward: Vec2 }

// Runs straight for `lead`, and then down and up the table, in bends that suit a ribbon this wide.
pub fn Track.new(start: Vec2, lead: F32, width: F32, length: F32) -> Track {
  radius = width * 0.62 + 3.5
  var points = List<Bearing>(), at = start, heading: F32 = 0, is_going_down = true
  while F32(points.size) < length + 2 {
    points.push(Bearing { at, forward: direction(heading) })
    if F32(points.size) > lead {
      room = radius * (1 + sway(at).abs()) + width / 2 + shading.noise(vec2(at.x * 0.05, 0.5)) * 12
      if at.y > bottom - room { is_going_down = false }
      if at.y < top + room { is_going_down = true }
      wanted = F32(if is_going_down { pi / 2.0 } else { -pi / 2.0 }) + sway(at)
      heading += (wanted - heading).clamp(-1 / radius, 1 / radius)
    }

    at += direction(heading)
  }

  Track { points }
}

// It changes only slowly from left to right, so neighboring lengths sway together and never cross.
fn sway(at: Vec2) -> F32 { (at.y * 0.055 + at.x * 0.008 - 1.2).sin() * 0.3 }

pub fn Track.at(self, distance: F32) -> Bearing {
  index = distance.floor().to_int_clamped(0, @points.size - 2)
  (before, after, part) = (@points[index], @points[index + 1], distance - F32(index))
  Bearing { at: before.at.mix(after.at, part), forward: before.forward.mix(after.forward, part) }
}

// The bottom right corner of the box around this much of the track.
pub fn Track.reach(self, length: F32) -> Vec2 {
  var corner = @at(length).at
  for point in @points[..length.to_int_clamped(0, @points.size)] { corner = corner.max(point.at) }
  corner
}

// The place that's `offset` to the right of the track, for someone who's moving along it.
pub fn Bearing.beside(self, offset: F32) -> Vec2 { @at + @forward.perpendicular() * offset }

// The distance along the track, and the offset, of the nearest point that's within `length`.
pub fn Track.locate(self, place: Vec2, length: F32) -> (F32, F32) {
  var nearest = 0
  for index in 1..length.ceil().to_int_clamped(0, @points.size) {
    if (@points[index].at - place).length_squared()
        < (@points[nearest].at - place).length_squared() {
      nearest = index
    }
  }

  (away, forward) = (place - @points[nearest].at, @points[nearest].forward)
  (F32(nearest) + away.dot(forward), away.dot(forward.perpendicular()))
}

test "a ribbon of any width stays below the table's top edge, and off itself and the press" {
  for width in 5..=113 by 2 {
    half = F32(width) / 2
    points = Track.new(vec2(128, 32), 8, F32(width), 12_000 / F32(width)).points
    for k in 0..points.size by 3 {
      at = points[k].at
      expect -30 < at.y - half
      expect k < 2 * width or at.x - half > 132
      expect points[min(k + 2 * width, points.size)..].all(
        later => (later.at - at).length() > 2 * half
      )
    }
  }
}

test "a place beside the track is located again" {
  track = Track.new(vec2(128, 32), 8, 20, 400)
  (distance, offset) = track.locate(track.at(237.4).beside(-7), 400)
  expect distance.is_near(237.4, 0.3) and offset.is_near(-7, 0.3)
}
