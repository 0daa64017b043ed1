// The pasta maker's hand: where it is, and what it has hold of.
import shading { Vec2 }
import ./batch { Batch }
import ./brush { Brush }
import ./dye
import ./grid
import ./press { Piece }
import ./setup { Setup }
import ./stage
import ./tracing

// What the hand has been doing since it came down. It draws on either the press or the card, and
// `corner` is where that one's first cell is.
pub type Grip = nothing | plunger | tracing | dyeing | drawing(corner: Vec2)

// How far a sweep of the brush has got. It's `sketching` while it has drawn only under metal, which
// doesn't count unless it goes on to change a piece of dough or the die. Then it has `drawn`.
pub type Sweep = fresh | sketching(Setup) | drawn

// A touch pins a piece, which is then followed as it moves.
pub data Hand {
  brush: Brush = Brush {},
  at: Vec2? = none,
  grip: Grip = :nothing,
  sweep: Sweep = :fresh,
  pinned: Piece? = none,
}

// What the hand would take hold of if it came down here, with the plunger drawn at `face`.
pub fn Hand.grip_at(self, at: Vec2, face: F32) -> Grip {
  if @brush.tool is :pack | :metal | :carve and brush.corner_under(at) is some(corner) {
    return :drawing(corner)
  }

  if is_on_plunger(at, face) { :plunger } else if @brush.tool == :dye { :dyeing } else { :tracing }
}

// Whether this place is on the plunger's head, its screw or its wheel.
fn is_on_plunger(at: Vec2, face: F32) -> Bool {
  (behind, off_center) = (face - at.x, (at.y - grid.size.y / 2).abs())
  if (at.x - stage.wheel_x).abs() < 6 { return off_center < stage.wheel_half_size.y }
  behind > 0 and off_center < (if behind < 8 { grid.size.y / 2 } else { 6 })
}

pub fn Hand.is_painting(self) -> Bool { @grip is :drawing(_) | :dyeing }

// The setup with all of this sweep on it, once the brush has gone on `from` one place `to` another.
pub fn Hand.painted(self, batch: Batch, phase: F32, from: Vec2, to: Vec2) -> Setup {
  var setup = if @sweep is :sketching(sketch) { sketch } else { batch.setup() }
  if @grip is :drawing(corner) {
    @brush.sweep(edit setup, from - corner, to - corner)
  } else {
    (flavor, radius) = (@brush.dough.flavor, @brush.width.radius)
    setup.packing = dye.swept(setup.packing, batch, flavor, from, to, radius, phase)
  }

  setup
}

// What it has hold of, or else what it's hovering over.
pub fn Hand.intent(self, face: F32) -> Grip {
  if @grip != :nothing { return @grip }
  @at.map(at => @grip_at(at, face)) else :nothing
}

// The piece whose journey is shown: the one that's pinned, or else the one under the pointer.
pub fn Hand.traced(self, batch: Batch, face: F32, phase: F32) -> Piece? {
  if @pinned is some(piece) { return piece }
  if @intent(face) is :tracing | :dyeing { tracing.piece_at(batch, try @at, phase) } else { none }
}
