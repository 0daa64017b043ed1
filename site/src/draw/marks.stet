// The marks that are drawn over everything else, to point things out.
import gpu
import graphics { RenderPass }
import shading { Quad, Rgb, Vec2, srgb, vec2 }
import ../brush { Brush }
import ../die
import ../geometry
import ../grid
import ../ribbon { Section }
import ../stage { Stage }
import ./paint { layer }

const chalk = srgb(0xffffff)
const outline = srgb(0x1c120b)
const outline_width: F32 = 0.35

// A line of this half `thickness`, drawn at `radius` from the stroke between two points. So with a
// radius of 0 it's that stroke, and with its points together it's a ring.
pub data Mark { from: Vec2, to: Vec2, radius: F32 = 0, thickness: F32, color: Rgb = chalk }

pub fn ring(at: Vec2, radius: F32) -> Mark { Mark { from: at, to: at, radius, thickness: 0.32 } }

fn dot(at: Vec2, thickness: F32, color: Rgb = chalk) -> Mark {
  Mark { from: at, to: at, thickness, color }
}

// A thread along a piece's journey, with a ring at each end and around its cell on the card.
pub fn of_journey(path: [Vec2], color: Rgb, seconds: F32) -> List<Mark> {
  (start, end) = (path[0], path[path.size - 1])
  on_card = start + stage.plan_corner
  var marks =
    List.filled_by(path.size - 1, k => Mark { from: path[k], to: path[k + 1], thickness: 0.22 })

  // Beads run up from the card to the starting cell.
  for k in 2..31 {
    marks.push(dot(on_card - vec2(0, (F32(k) + shading.fract(seconds) - 0.5) * 2.6), 0.25))
  }

  pulse = (seconds * 4).sin() * 0.3
  for at in [start, on_card] {
    marks.extend([ring(at, 3.2 + pulse), dot(at, 1.7), dot(at, 0.95, color)])
  }

  marks.extend([ring(end, 2.4), dot(end, 0.5)])
  marks
}

// The brush's outline at a place on the press or the card, whose first cell is at `corner`.
pub fn of_brush(tool: Brush, at: Vec2, corner: Vec2) -> List<Mark> {
  var marks: List<Mark> = [ring(at, tool.width.radius)]
  if tool.is_mirrored {
    marks.push(ring(brush.mirrored(at - corner) + corner, tool.width.radius))
  }

  marks
}

// A dashed line across the barrel, where the die begins.
pub fn of_die_edge() -> List<Mark> {
  List.filled_by(grid.rows / 4, k => {
    from = vec2(F32(die.first_column), F32(k) * 4 + 1.2)
    Mark { from, to: from + vec2(0, 1.6), thickness: 0.2 }
  })
}

// A line across a strand, and a little way past each edge.
pub fn of_cut(cut: Section) -> Mark {
  half = cut.across + cut.across.normalize_or_zero() * 0.6
  Mark { from: cut.center - half, to: cut.center + half, thickness: 0.55 }
}

// The outlines all go down first, so that marks which touch run together.
pub fn draw(edit pass: RenderPass, marks: [Mark], view: Stage) {
  outlines =
    marks.map(mark => Mark { ..mark, thickness: mark.thickness + outline_width, color: outline })
  pass.draw_quads(
    gpu.Buffer.of(outlines + marks),
    :premultiplied,
    mark => Quad.stroke(mark.from, mark.to + vec2(0.001, 0), mark.radius + mark.thickness + 1),
    (pixel, mark) => {
      distance = (geometry.line(pixel.position_2d(), mark.from, mark.to) - mark.radius).abs()
      layer(mark.color, view.cover(distance - mark.thickness))
    },
  )
}
