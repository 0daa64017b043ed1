// Keeps the saved design and the order in the browser, from one visit to the next. history.stet
// decides when a design is saved, and weighing.stet keeps the weight.
import storage
import ./draft { Design }
import ./order { Order }
import ./setup { Setup }
import ./sheet { Sheet }
import ./world { World }

// One that can't be read is none, and the others still open.
live stored_setup = storage.slot<Setup?>("setup", none)
live stored_sheet = storage.slot<Sheet?>("sheet", none)
live stored_order = storage.slot<Order?>("stripes", none)

// The world's count of saves and its order, as of when this tab last read or wrote them. What other
// tabs write since then doesn't show until a reload.
data Written { saves: Int = 0, order: Order? = none }

var written = Written {}

pub fn last_order() -> Order? { @stored_order.value }

// The world as she left it, or a new one on her first visit.
pub fn restore() -> World {
  design = @stored_setup.value.map(setup => Design { setup, sheet: @stored_sheet.value })
  world = World.resumed(design, last_order())
  @written = Written { saves: world.history.saves, order: world.order }
  world
}

// Writes whatever is new in the world.
pub fn catch_up(world: World) {
  // Writing is too slow for every frame of a sweep, so it waits for the end.
  is_new_design = world.history.saves != @written.saves and not world.hand.is_painting()
  if is_new_design {
    @written.saves = world.history.saves
    @stored_setup.set(copy world.history.saved?.setup)
    @stored_sheet.set(copy world.history.saved?.sheet)
  }

  // A design brings its order along, in case another tab has saved a different one.
  if is_new_design or world.order != @written.order {
    @written.order = world.order
    @stored_order.set(world.order)
  }
}
