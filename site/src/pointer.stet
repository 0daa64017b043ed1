// Passes the pointer on to the world, or a cursor that the keys move in its place. Only one finger
// counts at a time, since a second would otherwise draw a line back to the first.
import shading { Vec2, vec2 }
import ./display
import ./session
import ./stage

// Shift moves the cursor this many cells at a time.
const stride: F32 = 8

type Holder = pointer(id: Int) | keys

var held: Holder? = none

// It starts on the ribbon, just past the nozzle.
pub var cursor = vec2(132.5, 32.5)

pub fn down(event: PointerEvent) {
  if event.button != 0 or is_extra(event) { return }
  @held = :pointer(event.id)
  session.send(:down(place_of(event)))
}

pub fn move(event: PointerEvent) {
  if not is_extra(event) { session.send(:move(place_of(event))) }
}

pub fn up(event: PointerEvent) {
  if is_extra(event) { return }
  @held = none
  session.send(:up)
}

pub fn leave(event: PointerEvent) {
  if is_extra(event) { return }
  @held = none
  session.send(:leave)
}

fn is_extra(event: PointerEvent) -> Bool { @held is some(holder) and holder != :pointer(event.id) }

fn place_of(event: PointerEvent) -> Vec2 {
  point = vec2(F32(event.x / max(event.width, 1.0)), F32(event.y / max(event.height, 1.0)))
  display.view.to_table(point)
}

// ## The keys

// The arrows move the cursor, and Space is its button.
pub fn key_down(event: KeyEvent) {
  if event.ctrl or event.alt or event.meta or @held is some(:pointer(_)) { return }
  match event.key {
    "ArrowLeft" => nudge(vec2(-1, 0), event.shift)
    "ArrowRight" => nudge(vec2(1, 0), event.shift)
    "ArrowUp" => nudge(vec2(0, -1), event.shift)
    "ArrowDown" => nudge(vec2(0, 1), event.shift)
    " " => if replace(edit @held, :keys) is none { session.send(:down(@cursor)) }
    else => return
  }

  event.prevent_default()
}

pub fn key_up(event: KeyEvent) {
  if event.key != " " or @held != :keys { return }
  @held = none
  session.send(:up)
}

// A key that's let go elsewhere is never reported.
pub fn blur() {
  if @held is some(:pointer(_)) { return }
  @held = none
  session.send(:leave)
}

// The cursor stays in view, and in the middle of a cell.
fn nudge(direction: Vec2, is_far: Bool) {
  view = display.view
  moved = @cursor + stage.turned(direction, view.is_upright) * (if is_far { stride } else { 1 })
  inside = moved.max(view.to_table(vec2(0, 0)) + 1).min(view.to_table(vec2(1, 1)) - 1)
  @cursor = inside.map(shading.floor) + 0.5
  session.send(:move(@cursor))
}
