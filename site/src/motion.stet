// How the press moves with time, and how far along it's drawn.
import shading { Vec2 }
import ./batch { Batch, ticks_per_stroke }
import ./dough { Packing }
import ./hand { Hand }
import ./ribbon { Ribbon }

pub const strokes_per_second: F32 = 2.2
const hurry: F32 = 3

// The ribbon of a batch that has been replaced, which is sliding off the table.
pub data Leftover { ribbon: Ribbon, packing: Packing, seconds: F32 = 0 }

// What's drawn trails the batch by up to one tick, and `phase` is how much of that tick has been
// shown. The plunger's `face` and the ribbon's `reach` are as they're drawn: they ease back when a
// batch is replaced. `strain` is what the gauge reads.
pub type Motion {
  pub is_pushing: Bool = true,
  pub is_hurrying: Bool = false,
  pub readonly seconds: F32 = 0,
  pub readonly phase: F32 = 1,
  pub readonly face: F32 = 0,
  pub readonly reach: Vec2 = Vec2.zero(),
  pub readonly strain: F32 = 0,
  pub readonly leftover: Leftover? = none,
}

pub fn Motion.new() -> Motion { Motion {} }

// Makes way for a new batch in place of this one.
pub fn Motion.clear_away(edit self, batch: Batch) {
  if batch.press.travel > 0 {
    @leftover = Leftover { ribbon: batch.ribbon, packing: batch.packing }
  }

  @phase = 1
}

pub fn Motion.step(edit self, edit batch: Batch, hand: Hand, seconds: F32) {
  @seconds += seconds
  is_under_pressure = @is_pushing or hand.grip == :plunger
  is_drawing_back = @face > batch.face() + 0.01
  if (is_under_pressure or batch.is_finished()) and not is_drawing_back {
    @press_on(edit batch, seconds * strokes_per_second * (if @is_hurrying { hurry } else { 1 }))
  }

  true_face = batch.face_at(@phase)
  @face = max(true_face, @face - seconds * (30 + max(@face - true_face, 0) * 4))
  batch.show_ribbon(true_face)
  if not hand.is_painting() {
    @reach = batch.ribbon.reach().max(@reach.mix(Vec2.zero(), min(seconds, 1)))
  }

  @strain += (@strain_wanted(batch, is_under_pressure) - @strain) * min(seconds * 6, 1)

  if edit @leftover is some(leftover) { leftover.seconds += seconds }
  if (@leftover?.seconds else 0) > 1.5 { @leftover = none }
  if batch.is_finished() { @is_pushing = false }
}

fn Motion.press_on(edit self, edit batch: Batch, strokes: F32) {
  @phase += strokes * F32(ticks_per_stroke)
  while @phase > 1 and not batch.is_finished() and not batch.is_blocked() {
    batch.tick()
    @phase -= 1
  }

  @phase = min(@phase, 1)
}

// What the gauge should read, from 0 to 1. Only a blocked press goes into the red, and quivers
// there.
fn Motion.strain_wanted(self, batch: Batch, is_under_pressure: Bool) -> F32 {
  if not is_under_pressure or batch.is_finished() { return 0 }
  effort = batch.effort() else return 0.96 + (@seconds * 40).sin() * 0.1
  (F32(effort / 60.0).log10() * 0.3).clamp(0.05, 0.8)
}
