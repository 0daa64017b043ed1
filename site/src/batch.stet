// One pressing, from a freshly packed barrel to the end of the plunger's travel.
import ./die { Die }
import ./dough { Packing }
import ./drift { Drift }
import ./flow { Flow }
import ./grid
import ./press { Press, Route }
import ./ribbon { Departure, Ribbon }
import ./routes

// The same packing and die always give the same ribbon, at any speed or frame rate, because every
// stroke is made in this many equal ticks.
pub const ticks_per_stroke = 6

// A stroke is planned in full before the plunger starts it, so it never has to stop halfway.
data Stroke { flow: Flow, routes: List<Route> }

// `stroke` is the one that's under way, and `ticks` is how much of it is done.
pub type Batch {
  pub readonly press: Press,
  pub readonly packing: Packing,
  pub readonly drift: Drift,
  pub readonly ribbon: Ribbon,
  stroke: Stroke?,
  ticks: Int = 0,
}

pub fn Batch.new(die: Die, packing: Packing) -> Batch {
  packed = Press.new(die)
  Batch {
    stroke: plan_stroke(packed, packing),
    press: packed,
    packing,
    drift: Drift.new(),
    ribbon: Ribbon.new(die),
  }
}

fn plan_stroke(press: Press, packing: Packing) -> Stroke? {
  found = try flow.solve(press, packing)
  chains = routes.through(found.stream, press.travel)
  if press.can_push(chains) { Stroke { flow: found, routes: chains } } else { none }
}

pub fn Batch.is_finished(self) -> Bool { @press.travel == grid.stroke_count }

pub fn Batch.is_blocked(self) -> Bool { @stroke is none and not @is_finished() }

// How far in the plunger's face is, in cells.
pub fn Batch.face(self) -> F32 { F32(@press.travel) + F32(@ticks) / F32(ticks_per_stroke) }

// Moves the plunger a little, unless it's blocked or finished.
pub fn Batch.tick(edit self) {
  stroke = @stroke else return
  @ticks += 1
  @drift.advance(@press, stroke.flow.stream, 1 / F32(ticks_per_stroke), @face())
  if @ticks < ticks_per_stroke { return }

  if not @press.push(stroke.routes) { panic("the press refused a stroke that it had accepted") }
  @ribbon.add(departures(@press, @drift, stroke.routes))
  @drift.settle(edit @press)
  @ticks = 0
  @stroke = plan_stroke(@press, @packing)
}

// The pieces that the last stroke pushed out, one from the end of each route.
fn departures(press: Press, drift: Drift, chains: [Route]) -> List<Departure> {
  newest = press.ribbon[press.ribbon.size - chains.size..]
  List.filled_by(chains.size, k => Departure {
    piece: newest[k],
    row: grid.row_of(chains[k][chains[k].size - 1]),
    y: drift.places[newest[k]].y,
  })
}

pub fn Batch.feed_ribbon(edit self, strokes: F32) { @ribbon.feed(strokes) }
