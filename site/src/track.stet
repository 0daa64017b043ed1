// The winding line across the table that the ribbon slides along.
import math { pi }
import shading { Vec2, direction, vec2 }

// The ribbon turns back before it passes these, unless it's too wide to turn in time.
const top: F32 = -22
const bottom: F32 = 150

// The points are one cell apart.
pub type Track { points: List<Bearing> }

// `forward` is a unit vector.
pub data Bearing { at: Vec2, forward: Vec2 }

// Runs straight for `lead`, and then down and up the table, in bends that suit a ribbon this wide.
pub fn Track.new(start: Vec2, lead: F32, width: F32, length: F32) -> Track {
  radius = width * 0.62 + 3.5
  var points = List<Bearing>(), at = start, heading: F32 = 0, is_going_down = true
  while F32(points.size) < length + 2 {
    points.push(Bearing { at, forward: direction(heading) })
    if F32(points.size) > lead {
      room = radius * (1 + sway(at).abs()) + width / 2 + shading.noise(vec2(at.x * 0.05, 0.5)) * 12
      if at.y > bottom - room { is_going_down = false }
      if at.y < top + room { is_going_down = true }
      wanted = F32(if is_going_down { pi / 2.0 } else { -pi / 2.0 }) + sway(at)
      heading += (wanted - heading).clamp(-1 / radius, 1 / radius)
    }

    at += direction(heading)
  }

  Track { points }
}

// It changes only slowly from left to right, so neighboring lengths sway together and never cross.
fn sway(at: Vec2) -> F32 { (at.y * 0.055 + at.x * 0.008 - 1.2).sin() * 0.3 }

pub fn Track.at(self, distance: F32) -> Bearing {
  index = distance.floor().to_int_clamped(0, @points.size - 2)
  (before, after, part) = (@points[index], @points[index + 1], distance - F32(index))
  Bearing { at: before.at.mix(after.at, part), forward: before.forward.mix(after.forward, part) }
}

// The bottom right corner of the box around this much of the track.
pub fn Track.reach(self, length: F32) -> Vec2 {
  var corner = @at(length).at
  for point in @points[..length.to_int_clamped(0, @points.size)] { corner = corner.max(point.at) }
  corner
}

// The place that's `offset` to the right of the track, for someone who's moving along it.
pub fn Bearing.beside(self, offset: F32) -> Vec2 { @at + @forward.perpendicular() * offset }

// How far a place is in front of the line that `beside` runs along.
fn Bearing.lead_of(self, place: Vec2) -> F32 { (place - @at).dot(@forward) }

// The reverse of `at(distance).beside(offset)`, on the nearest stretch that's within `length`. The
// distance is negative for a place behind the start, and more than `length` for one past the end.
pub fn Track.locate(self, place: Vec2, length: F32) -> (F32, F32) {
  last = length.ceil().to_int_clamped(0, @points.size - 1)
  var index = 0
  for other in 1..=last {
    if (@points[other].at - place).length_squared() < (@points[index].at - place).length_squared() {
      index = other
    }
  }

  // On a bend, the line across to a place can start a few points away from the nearest.
  while index < last and @points[index + 1].lead_of(place) >= 0 { index += 1 }
  while index > 0 and @points[index].lead_of(place) < 0 { index -= 1 }

  lead = @points[index].lead_of(place)
  is_between = lead >= 0 and index < last
  part = if is_between { lead / (lead - @points[index + 1].lead_of(place)) } else { lead }
  bearing = if is_between { @at(F32(index) + part) } else { @points[index] }
  right = bearing.forward.perpendicular()
  (F32(index) + part, (place - bearing.at).dot(right) / right.length_squared())
}

test "a ribbon of any width stays below the table's top edge, and off itself and the press" {
  for width in 5..=113 by 2 {
    half = F32(width) / 2
    points = Track.new(vec2(128, 32), 8, F32(width), 12_000 / F32(width)).points
    for k in 0..points.size by 3 {
      at = points[k].at
      expect -30 < at.y - half
      expect k < 2 * width or at.x - half > 132
      expect points[min(k + 2 * width, points.size)..].all(
        later => (later.at - at).length() > 2 * half
      )
    }
  }
}

test "a place beside the track is located again, even at the edge of a wide ribbon on a bend" {
  for width in [F32(5), 20, 72, 113] {
    track = Track.new(vec2(128, 32), 8, width, 400)
    for k in 0..1000 {
      (along, aside) = (F32(k) * 0.4, F32(k % 7 - 3) / 6 * width)
      (distance, offset) = track.locate(track.at(along).beside(aside), 400)
      expect distance.is_near(along, 0.005) and offset.is_near(aside, 0.005)
    }
  }
}
