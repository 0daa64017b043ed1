// The card below the press, which keeps a record of how each cell was packed. The same plan shows
// faintly on the floor of the barrel, where the plunger has already passed.
import gpu
import graphics { RenderPass }
import shading { Rgb, Rgba, Vec2, fract, noise, smoothstep, srgb, vec2 }
import ../die { Die }
import ../dough { Packing }
import ../geometry { box }
import ../grid
import ../stage { Stage }
import ./paint { layer, over }
import ./paste

const paper = srgb(0xf3ead6)
const pencil = srgb(0x4d453d)

const top_left = stage.plan_corner - vec2(5, 4)
const bottom_right = stage.plan_corner + grid.size + vec2(5, 8.5)

// A cell of the plan. `flavor` is -1 for metal, and `stiffness` runs from 0 to 1.
data Square { flavor: i32, stiffness: F32 }

pub type Plan { squares: gpu.Buffer<Square> }

pub fn Plan.of(packing: Packing, die: Die) -> Plan {
  squares = List.filled_by(grid.cell_count, cell => {
    dough = packing.at(cell)
    flavor = if die.is_metal(cell) { -1 } else { Int(dough.flavor) }
    Square { flavor: i32(flavor), stiffness: F32(Int(dough.firmness)) / 2 }
  })

  Plan { squares: gpu.Buffer.of(squares) }
}

// Metal is hatched, stiff dough is dotted, and soft dough has ripples.
fn Plan.color_at(self, at: Vec2) -> Rgb {
  column = at.x.to_int_clamped(0, grid.columns - 1)
  square = @squares.items()[grid.cell_at(column, at.y.to_int_clamped(0, grid.rows - 1))]
  if square.flavor < 0 {
    return paper.mix(
      pencil,
      0.12 + smoothstep(0.2, 0.1, (fract((at.x + at.y) / 2.5) - 0.5).abs()) * 0.6,
    )
  }

  dots = smoothstep(0.24, 0.12, ((at / 2).map(fract) - 0.5).length())
    * shading.step(0.9, square.stiffness)
  ripple = (fract(at.y / 3 + (at.x * 1.3).sin() * 0.13) - 0.5).abs()
  ripples = smoothstep(0.13, 0.04, ripple) * shading.step(square.stiffness, 0.1)
  paste.color_of(Int(square.flavor)).mix(shading.gray(0.45), dots * 0.7).mix(paper, ripples * 0.45)
}

pub fn Plan.draw_card(self, edit pass: RenderPass, view: Stage) {
  pass.draw_quads(
    paint.area(top_left - 4, bottom_right + 4),
    :premultiplied,
    quad => quad,
    (pixel, _) => {
      at = pixel.position_2d()
      shadow = paint.shadow(box(at - paint.shadow_direction, top_left, bottom_right, 1), 1.6, 0.65)
      over(
        layer(
          @card_color(at - stage.plan_corner, view),
          view.cover(box(at, top_left, bottom_right, 1)),
        ),
        shadow,
      )
    },
  )
}

// The plan is in watercolor on squared paper, with a heavier line at every eighth cell.
fn Plan.card_color(self, at: Vec2, view: Stage) -> Rgb {
  edge = box(at, Vec2.zero(), grid.size, 0)
  wash = @color_at(at) * (1 + noise(at * 0.22) * 0.2) + paper * 0.006
  lines =
    ruling(at, 1, view) * 0.07 * smoothstep(0.4, 0.25, view.pixel) + ruling(at, 8, view) * 0.16
  drawn = paper.mix(wash.mix(pencil, lines), view.cover(edge))
  drawn.mix(pencil, view.cover((edge - 0.2).abs() - 0.2)) * (0.9 + noise(at * 1.7) * 0.06)
}

fn ruling(at: Vec2, spacing: F32, view: Stage) -> F32 {
  from_line = ((at / spacing + 0.5).map(fract) - 0.5).abs() * spacing
  view.cover(min(from_line.x, from_line.y) - view.pixel * 0.4)
}

pub fn Plan.draw_ghost(self, edit pass: RenderPass, face: F32, strength: F32) {
  pass.draw_quads(
    paint.area(Vec2.zero(), vec2(face, grid.size.y)),
    :alpha,
    quad => quad,
    (pixel, _) => { @color_at(pixel.position_2d()).with_alpha(strength) },
  )
}
