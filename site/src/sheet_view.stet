// The loading sheet, as it's shown and printed.
import icons { Icon }
import ./figure_tables { Layers, Tallies }
import ./figures { Figures, strokes_in }
import ./scale { Weight }
import ./sheet { Sheet }

pub view LoadingSheet(sheet: Sheet, weight: Weight?) {
  stripes = sheet.order().list.map(stripe => "{stripe.flavor.label} {stripe.parts}".lower_ascii())
  openings = sheet.die.openings().size.with_noun("opening", "openings")
  length = sheet.good_length.length().with_noun("stroke", "strokes")
  Figures { whole, tallies, courses } = Figures.of(sheet.tallies, sheet.courses(), weight)

  <section class="loading-sheet" aria-label="Loading sheet">
    <div class="row">
      <h2>"Loading sheet"</h2>
      <button class="end" on.click={Window.print()}><Icon name={icons.printer}/>"Print"</button>
    </div>
    <p>
      "For {stripes.join(", ")}, through {openings}. "
      "It takes {whole.for_sentence()} of medium dough."
    </p>
    <p>"Push to the end for a good length of {length}: {strokes_in(sheet.good_length)}."</p>
    <div class="promise"><Tallies tallies={tallies} unit={whole.unit} is_promise={true}/></div>
    <p class="muted">
      "Load the die end first. Columns count from the plunger, and rows from the top. "
      "Metal takes no dough."
    </p>
    <div class="courses">
      for k, course in courses key k {
        <div>
          <h3>"Course {k + 1}: columns {course.first_column} to {course.last_column}"</h3>
          <Layers layers={course.layers} unit={whole.unit} label="Layers of course {k + 1}"/>
        </div>
      }
    </div>
  </section>
}
