// What several modules' tests share.
import ./batch { Batch }
import ./die { Die }
import ./dough { Packing }

pub fn pressed(die: Die, packing: Packing, strokes: Int) -> Batch {
  var pressing = Batch.new(die, packing)
  for _ in 0..strokes * batch.ticks_per_stroke { pressing.tick() }
  pressing.show_ribbon(pressing.face())
  pressing
}
