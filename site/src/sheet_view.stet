// The loading sheet, as it's shown and printed.
import icons { Icon }
import extra/data_table
import ./figures { FlavorName, Tallies, column }
import ./scale { Scale, Weight }
import ./sheet { Course, Sheet }

pub view LoadingSheet(sheet: Sheet, weight: Weight?) {
  stripes = sheet.order().list.map(stripe => "{stripe.flavor.label} {stripe.parts}".lower_ascii())
  openings = sheet.die.openings().size.with_noun("opening", "openings")
  length = sheet.good_length.length().with_noun("stroke", "strokes")
  (whole, courses) = match weight {
    none => ("{sheet.tallies.sum(tally => tally.packed()).with_commas()} pieces", sheet.courses())
    some(grams) => (
      figures.amount(grams, weight),
      Scale { weight: grams, tallies: sheet.tallies }.courses_in_grams(sheet.courses()),
    )
  }

  <section class="loading-sheet" aria-label="Loading sheet">
    <div class="row">
      <h2>"Loading sheet"</h2>
      <button class="end" on.click={Window.print()}><Icon name={icons.printer}/>"Print"</button>
    </div>
    <p>"For {stripes.join(", ")}, through {openings}. It takes {whole} of medium dough."</p>
    <p>"Push to the end for a good length of {length}: {figures.strokes_in(sheet.good_length)}."</p>
    <div class="promise"><Tallies tallies={sheet.tallies} weight={weight} is_promise={true}/></div>
    <p class="muted">
      "Load the die end first. Columns count from the plunger, and rows from the top. "
      "Metal takes no dough."
    </p>
    <div class="courses">
      for k, course in courses key k {
        <Layers number={k + 1} course={course} weight={weight}/>
      }
    </div>
  </section>
}

view Layers(number: Int, course: Course, weight: Weight?) {
  live columns = [
    column("flavor", "Flavor", numeric: false),
    column("rows", "Rows"),
    column("amount", if weight is none { "Pieces" } else { "Weight" }),
  ]
  live table = data_table.table(course.layers, layer => "{layer.first_row}", @columns)

  <div>
    <h3>"Course {number}: columns {course.first_column} to {course.last_column}"</h3>
    <data_table.Table
      table={@table}
      label="Layers of course {number}"
      cards={false}
      class="figures"
    >
      view cell(layer, field) {
        match field {
          "flavor" => <FlavorName flavor={layer.flavor}/>
          "rows" => "{layer.first_row} to {layer.last_row}"
          else => "{figures.amount(layer.amount, weight)}"
        }
      }
    </data_table.Table>
  </div>
}
