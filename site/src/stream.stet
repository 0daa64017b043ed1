// A flow, described by its stream function. The *level* at a point is how much dough passes between
// there and the top wall in one stroke, so it runs from 0 to `grid.rows`. Dough moves along lines
// of equal level, and is fastest where they crowd together. Whatever the levels are, as much dough
// leaves each place as enters it.
import shading { Vec2, vec2 }
import ./die { block_size }
import ./grid

// Levels are kept at the corners of blocks, which are called nodes.
pub const last_x = grid.columns / block_size
pub const last_y = grid.rows / block_size

pub type Stream { levels: List<F64> }

// The level at a node if all the dough moved as one, at the plunger's speed.
pub fn rigid_level(y: Int) -> F64 { F64(y * block_size) }

pub fn Stream.rigid() -> Stream {
  Stream { levels: List.filled_by((last_x + 1) * (last_y + 1), k => rigid_level(k % (last_y + 1))) }
}

// Past an edge, this is the nearest node inside.
pub fn Stream.level(self, x: Int, y: Int) -> F64 {
  @levels[x.clamp(0, last_x) * (last_y + 1) + y.clamp(0, last_y)]
}

pub fn Stream.set_level(edit self, x: Int, y: Int, level: F64) {
  @levels[x * (last_y + 1) + y] = level
}

// The level at the top left corner of a cell, from the nodes around it. Along a wall it's exactly
// the wall's level.
pub fn Stream.level_at_corner(self, column: Int, row: Int) -> F64 {
  (left, right) = (column / block_size, column.ceil_div(block_size))
  (top, bottom) = (row / block_size, row.ceil_div(block_size))
  ((@level(left, top) + @level(left, bottom)) + (@level(right, top) + @level(right, bottom))) / 4.0
}

// Between nodes, the levels are blended by a quadratic spline, so that paths have no kinks.
pub fn Stream.level_at(self, at: Vec2) -> F64 {
  (across, down) = (Spline.around(at.x), Spline.around(at.y))
  var level = 0.0
  for i in 0..3 {
    for j in 0..3 {
      level += @level(across.first + i, down.first + j) * across.weight(i) * down.weight(j)
    }
  }

  level
}

// The slope of that spline, turned a quarter turn. It's in cells for each stroke.
pub fn Stream.velocity(self, at: Vec2) -> Vec2 {
  (across, down) = (Spline.around(at.x), Spline.around(at.y))
  var rightward = 0.0, downward = 0.0
  for i in 0..3 {
    for j in 0..3 {
      level = @level(across.first + i, down.first + j)
      rightward += level * across.weight(i) * down.slope(j)
      downward -= level * across.slope(i) * down.weight(j)
    }
  }

  vec2(F32(rightward), F32(downward)) / F32(block_size)
}

// The three nodes that are nearest to a point along one axis. `offset` is from the middle one.
data Spline { first: Int, offset: F64 }

fn Spline.around(position: F32) -> Spline {
  in_blocks = F64(position) / F64(block_size)
  nearest = (in_blocks + 0.5).floor()
  Spline { first: nearest.to_int_clamped(-9999, 9999) - 1, offset: in_blocks - nearest }
}

fn Spline.weight(self, node: Int) -> F64 {
  match node {
    0 => (0.5 - @offset) * (0.5 - @offset) / 2.0
    1 => 0.75 - @offset * @offset
    else => (0.5 + @offset) * (0.5 + @offset) / 2.0
  }
}

fn Spline.slope(self, node: Int) -> F64 {
  match node {
    0 => @offset - 0.5
    1 => -2.0 * @offset
    else => @offset + 0.5
  }
}

expect (Stream.rigid().velocity(vec2(20.3, 31.7)) - vec2(1, 0)).length() < 0.0001
expect Stream.rigid().level_at_corner(7, 13) == 13.0
expect Stream.rigid().level_at(vec2(7, 13.25)).is_near(13.25, 0.0001)
