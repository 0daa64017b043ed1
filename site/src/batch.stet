// One pressing, from a freshly packed barrel to the end of the plunger's travel.
import shading { saturate }
import ./die { Die }
import ./dough { Packing }
import ./drift { Drift }
import ./flow { Flow }
import ./grid
import ./press { Piece, Press, Route }
import ./ribbon { Departure, Ribbon }
import ./routes
import ./setup { Setup }

// The same packing and die always give the same ribbon, at any speed or frame rate, because every
// stroke is made in this many equal ticks.
pub const ticks_per_stroke = 6

// A stroke is planned in full before the plunger starts it, so it never has to stop halfway.
data Stroke { flow: Flow, routes: List<Route> }

// `stroke` is the one that's under way, or else the next one.
pub type Batch {
  pub readonly press: Press,
  pub readonly packing: Packing,
  pub readonly drift: Drift,
  pub readonly ribbon: Ribbon,
  stroke: Stroke?,
  ticks_left: Int = 0,
}

// It's the same pressing as `was`, at that moment or a later one.
pub spec fn Batch.goes_on_from(self, was: Batch) -> Bool {
  @press.die == was.press.die
    and @packing == was.packing
    and @press.ribbon.size >= was.press.ribbon.size
    and @press.ribbon[..was.press.ribbon.size] == was.press.ribbon
    and (@press.travel > was.press.travel or identical(@ribbon.slices(), was.ribbon.slices()))
}

pub fn Batch.new(die: Die, packing: Packing) -> Batch {
  claim result.press.die == die and result.packing == packing and result.press.travel == 0
  claim every cell: grid.Cell { die.is_metal(cell) or result.press.cells[cell] == some(cell) }

  // The plunger never starts if metal walls it off from every opening.
  claim every region: Set<grid.Cell> {
    if region.has(grid.cell_at(0, 0)) and press.is_walled_in(region, die) { result.is_blocked() }
  }

  packed = Press.new(die)
  stroke = plan_stroke(packed, packing)
  prove every region: Set<grid.Cell> {
    if region.has(grid.cell_at(0, 0)) and press.is_walled_in(region, die) { stroke is none }
  } by {
    if region.has(grid.cell_at(0, 0))
        and press.is_walled_in(region, die)
        and stroke is some(planned) {
      press.sealed_press_refuses(packed, planned.routes, region, 0)
    }
  }

  Batch { stroke, press: packed, packing, drift: Drift.new(), ribbon: Ribbon.new(die) }
}

fn plan_stroke(press: Press, packing: Packing) -> Stroke? {
  claim if result is some(stroke) { press.can_push(stroke.routes) }
  claim (result is none) == (press.travel == grid.stroke_count or press.die.openings().is_empty())

  if press.travel == grid.stroke_count or press.die.openings().is_empty() { return none }
  found = flow.solve(press, packing) else panic("a die with an opening has a flow")
  chains = routes.through(found.stream, press.travel)
  if not press.can_push(chains) { panic("a flow's routes are clear") }
  Stroke { flow: found, routes: chains }
}

pub fn Batch.setup(self) -> Setup { Setup { packing: @packing, die: @press.die } }

pub fn Batch.is_finished(self) -> Bool { @stroke is none and @press.travel == grid.stroke_count }

pub fn Batch.is_blocked(self) -> Bool { @stroke is none and @press.travel < grid.stroke_count }

// The effort that a stroke takes now, if one can be made.
pub fn Batch.effort(self) -> F64? { @stroke?.flow.effort }

// How far in the plunger's face is, in cells.
pub fn Batch.face(self) -> F32 {
  F32(@press.travel) - F32(@ticks_left) / F32(ticks_per_stroke)
}

// Where the face was at some point of the last tick, as `phase` goes from 0 to 1.
pub fn Batch.face_at(self, phase: F32) -> F32 { @face() - (1 - phase) / F32(ticks_per_stroke) }

// Moves the plunger a little, unless it's blocked or finished. The press makes each stroke all at
// once, at its first tick, and the pieces then drift to catch up with it.
pub fn Batch.tick(edit self) {
  claim @goes_on_from(old self)
  claim if (old self).is_blocked() or (old self).is_finished() { identical(self, old self) }

  stroke = @stroke else return
  if @ticks_left == 0 {
    if not @press.push(stroke.routes) { panic("the press refused a stroke that it had accepted") }
    @ribbon.add(departures(@press, @drift, stroke), stroke.flow.stream)
    @ticks_left = ticks_per_stroke
  }

  @ticks_left -= 1
  @drift.advance(@moving(), stroke.flow.stream, 1 / F32(ticks_per_stroke), @face())
  if @ticks_left == 0 {
    @drift.settle(edit @press)
    @stroke = plan_stroke(@press, @packing)
  }
}

fn newest(press: Press) -> [Piece] { press.ribbon[max(press.ribbon.size - grid.rows, 0)..] }

// The pieces that are in the press, or on their way out of it.
pub fn Batch.moving(self) -> List<Piece> {
  @press.cells.filter_map(piece => piece) + newest(@press)
}

// One piece leaves by the end of each route.
fn departures(press: Press, drift: Drift, stroke: Stroke) -> List<Departure> {
  List.filled_by(grid.rows, k => {
    (piece, route) = (newest(press)[k], stroke.routes[k])
    level = stroke.flow.stream.level_at(drift.places[piece])
    Departure { piece, row: grid.row_of(route[route.size - 1]), level }
  })
}

// Slides the ribbon out to match a plunger that's drawn at `face`.
pub fn Batch.show_ribbon(edit self, face: F32) {
  claim identical(self, Batch { ..old self, ribbon: @ribbon })
  claim identical(@ribbon.slices(), old @ribbon.slices())

  @ribbon.show(saturate(face + 1 - F32(@press.travel)))
}

// Changes to another packing in mid-batch, if it would have flowed in just the same way.
pub fn Batch.redye(edit self, packing: Packing) -> Bool {
  claim identical(self, if result { Batch { ..old self, packing } } else { old self })
  claim result == every cell: grid.Cell {
    packing.at(cell).firmness == (old @packing).at(cell).firmness
  }

  if not packing.is_as_firm_as(@packing) { return false }
  @packing = packing
  true
}
