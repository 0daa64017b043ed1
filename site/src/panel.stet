// The panel beside the table, which has the order and what comes of it.
import icons { Icon }
import ./figure_tables { Tallies }
import ./figures { Figures, strokes_in }
import ./order_form { OrderForm }
import ./session
import ./sheet_view { LoadingSheet }
import ./verdict { Verdict }
import ./weighing

var is_open = session.order is not none

fn toggle() {
  @is_open = not @is_open
  if not @is_open { return }
  Window.focus("stripes")
  Window.scroll_into_view("stripes")
}

pub view PanelButton() {
  <button class="opens-panel" aria-expanded={@is_open} on.click={toggle()}>
    <Icon name={icons.rows_3}/>"Stripes"
  </button>
}

pub view Panel() {
  if @is_open {
    <aside id="stripes" tabindex="0" aria-label="Stripes to order">
      <OrderForm/>
      if session.verdict is some(judged) { <GoodLength judged={judged}/> }
      if session.sheet is some(sheet) { <LoadingSheet sheet={sheet} weight={weighing.weight}/> }
    </aside>
  }
}

view GoodLength(judged: Verdict) {
  live so_far = Figures.of(judged.tallies, [], weighing.weight)

  <section class="verdict" aria-label="The ribbon so far">
    <h2>"The ribbon so far"</h2>
    <p>
      match judged.good_length {
        some(run) => "The good length is {strokes_in(run)}."
        none => "There's no good length."
      }
    </p>
    <Tallies tallies={@so_far.tallies} unit={@so_far.whole.unit}/>
  </section>
}
