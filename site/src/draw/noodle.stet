// The ribbon. Its pieces are first blended on a flat strip, with a column for each slice, and that
// is then wrapped along the track.
import gpu
import graphics { Frame, RenderPass }
import shading { Camera2d, Quad, Rgba, Vec2, mix, noise, sin, smoothstep, vec2 }
import ../dough { Packing }
import ../geometry
import ../grid
import ../profile { Profile }
import ../ribbon { Ribbon, Section }
import ../stage { Stage }
import ../strand { Strand }
import ./paint
import ./paste { Blob, Blobs, Paste }

const segment_length: F32 = 1.5

// A segment is drawn this much wider than its strand on each side, for its ruffles and its shadow.
const margin: F32 = 2.6

// One end of a segment. `on_strip` is the strand's middle there on the flat strip, and `band` is
// half of the strand's width on that.
data Joint {
  section: Section,
  profile: Profile,
  on_strip: Vec2,
  band: F32,
  from_tip: F32,
  from_die: F32,
}

data Segment { from: Joint, to: Joint }

// What a pixel is told. `offset` is its distance from the strand's middle, to its right.
data Point { joint: Joint, offset: F32 }

pub data Noodle { strip: Paste, segments: gpu.Buffer<Segment> }

// Lays the ribbon's pieces out on the flat strip.
pub fn blobs(ribbon: Ribbon, packing: Packing) -> Blobs {
  var items = List<Blob>()
  for index, strand in ribbon.strands {
    add_blobs(edit items, strand, middle_on_strip(strand, index), packing)
  }

  height = ribbon.width + 2 + strip_gap * F32(max(ribbon.strands.size - 1, 0))
  Blobs {
    items: gpu.Buffer.of(items),
    camera: Camera2d {
      top_left: vec2(0, -ribbon.width / 2 - 1),
      size: vec2(F32(grid.stroke_count), height),
    },
    width: grid.stroke_count * 5,
    height: 384,
  }
}

pub fn Noodle.of(edit frame: Frame, ribbon: Ribbon, pieces: Blobs) -> Noodle {
  var segments = List<Segment>()
  for index, strand in ribbon.strands {
    add_segments(edit segments, ribbon, strand, middle_on_strip(strand, index))
  }

  Noodle { strip: pieces.blend(edit frame), segments: gpu.Buffer.of(segments) }
}

// Strands lie farther apart on the strip than on the table, so that their colors don't run
// together.
const strip_gap: F32 = 3

fn middle_on_strip(strand: Strand, index: Int) -> F32 { strand.offset + strip_gap * F32(index) }

fn add_blobs(edit items: List<Blob>, strand: Strand, middle: F32, packing: Packing) {
  for column, slice in strand.slices {
    spacing = strand.width() / F32(slice.pieces.size)
    size = vec2(paste.reach * 0.9, min(spacing * paste.reach, spacing / 2 + strip_gap)) * 2
    for index, piece in slice.pieces {
      center = vec2(F32(column) + 0.5, middle + (slice.spot(index).across - 0.5) * strand.width())
      items.push(Blob.of(piece, packing.at(piece), Quad.rectangle(center, size, 0)))
    }
  }
}

fn add_segments(edit segments: List<Segment>, ribbon: Ribbon, strand: Strand, middle: F32) {
  count = (strand.shown / segment_length).ceil().to_int_clamped(0, 9999)
  joints = List.filled_by(count + 1, k => {
    from_die = min(F32(k) * segment_length, strand.shown)
    from_tip = strand.shown - from_die
    Joint {
      section: ribbon.section(strand, from_die),
      profile: strand.profile,
      on_strip: vec2(strand.slices_before(from_tip), middle),
      band: strand.width() / 2,
      from_tip,
      from_die,
    }
  })

  for k in 0..count {
    segments.push(Segment { from: joints[k], to: joints[k + 1] })
  }
}

pub fn Noodle.draw(self, edit pass: RenderPass, stage: Stage) {
  count = @segments.size
  pass.draw(
    :triangle_strip,
    4,
    count,
    :premultiplied,
    (corner, index) => @segments.items()[index].corner(corner, stage, paint.shadow_direction * 1.3),
    (_, point, _) => paint.shadow(point.outside(), 1.5, 0.7),
  )
  pass.draw(
    :triangle_strip,
    4,
    count,
    :premultiplied,
    (corner, index) => @segments.items()[index].corner(corner, stage, Vec2.zero()),
    (_, point, _) => point.color(@strip, stage),
  )
}

fn Segment.corner(self, corner: Int, stage: Stage, shift: Vec2) -> (shading.Vec4, Point) {
  joint = if corner < 2 { @from } else { @to }
  offset = (joint.section.across.length() + margin) * (if corner % 2 == 0 { -1 } else { 1 })
  at = joint.section.center + joint.section.across.normalize_or_zero() * offset + shift
  (stage.camera.project(at), Point { joint, offset })
}

fn Point.half_width(self) -> F32 { @joint.section.across.length() }

// The edges have dragged in the die, and crinkle once they're free of it. This is the crinkles'
// angle.
fn Point.ruffle(self) -> F32 {
  @joint.from_tip * 0.85
    + noise(vec2(@joint.from_tip * 0.09, @joint.on_strip.y + @offset.sign() * 7)) * 4
}

fn Point.looseness(self) -> F32 {
  smoothstep(1, 14, @joint.from_die) * min(@half_width() / 9, 1)
}

// The distance to the strand's edge or its tip, whose corners are rounded.
fn Point.outside(self) -> F32 {
  edge = @half_width() + (sin(@ruffle()) * 0.28 + 0.1) * @looseness()
  geometry.box(
    vec2(@joint.from_tip, @offset),
    vec2(0.3, -edge),
    vec2(@joint.from_tip + 99, edge),
    min(edge, 2),
  )
}

fn Point.color(self, strip: Paste, stage: Stage) -> Rgba {
  across = (@offset / @half_width()).clamp(-1, 1)
  from_middle = (@joint.profile.share_before(across, @joint.from_die) * 2 - 1) * @joint.band
  dough = strip.at(@joint.on_strip + vec2(0, from_middle))
  right = @joint.section.across.normalize_or_zero()

  // The surface is rounded at its edges, ruffled near them, and scored along its length by the die.
  rim = smoothstep(-1.3, 0, @outside()) * across.sign() * 0.9
  scores = (noise(vec2(@joint.from_tip * 0.03, from_middle * 1.5)) - 0.5) * 0.2
  ruffles = @ruffle().cos() * smoothstep(-5.5, 0, @outside()).powi(2) * @looseness() * 0.6
  swells = sin(@joint.from_tip * 0.13 + across * 0.7) * 0.13
  lean = right * (rim + scores + across * 0.12) + right.perpendicular() * (ruffles + swells)

  in_die_shadow = smoothstep(4.5, 0, @joint.from_die) * 0.3
  color =
    paint.lit(dough.color * mix(0.9, 1.04, dough.grain), lean, dough.gloss()) * (1 - in_die_shadow)
  paint.layer(color, stage.cover(@outside()))
}
