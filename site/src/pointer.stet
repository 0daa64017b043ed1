// Passes the pointer on to the world. Only one finger counts at a time, since a second would
// otherwise draw a line back to the first.
import shading { Vec2, vec2 }
import ./session

var held: Int? = none

pub fn down(event: PointerEvent) {
  if event.button != 0 or is_extra(event) { return }
  @held = event.id
  session.send(:down(place_of(event)))
}

pub fn move(event: PointerEvent) {
  if not is_extra(event) { session.send(:move(place_of(event))) }
}

pub fn up(event: PointerEvent) {
  if is_extra(event) { return }
  @held = none
  session.send(:up)
}

pub fn leave(event: PointerEvent) {
  if is_extra(event) { return }
  @held = none
  session.send(:leave)
}

fn is_extra(event: PointerEvent) -> Bool { @held is some(id) and id != event.id }

fn place_of(event: PointerEvent) -> Vec2 {
  point = vec2(F32(event.x / max(event.width, 1.0)), F32(event.y / max(event.height, 1.0)))
  session.view.to_table(point)
}
