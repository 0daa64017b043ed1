// A verdict in words and figures.
import extra/data_table { Column }
import ./dough { Flavor }
import ./scale { Scale, Weight }
import ./verdict { Run, Tally }

pub fn strokes_in(run: Run) -> Text {
  if run.length() == 1 { "stroke {run.first}" } else { "strokes {run.first} to {run.last}" }
}

// While a weight stands, dough is given in grams. Otherwise it's a count of pieces.
pub fn amount(figure: Int, weight: Weight?) -> Text {
  if weight is none { figure.with_commas() } else { "{figure.with_commas()} g" }
}

pub fn column(field: Str, label: Str, numeric: Bool = true) -> Column {
  data_table.column(field, label, numeric: numeric, has_data: false)
}

pub view FlavorName(flavor: Flavor) {
  <span class="swatch flavor-{flavor.name}"></span>{flavor.label}
}

fn tally_columns(is_promise: Bool) -> List<Column> {
  var columns: List<Column> = [
    column("flavor", "Flavor", numeric: false),
    column("good", "Good"),
    column("trimmed", "Trimmed"),
    column("in_press", if is_promise { "Left over" } else { "In the press" }),
  ]

  if is_promise { columns.push(column("total", "Total")) }
  columns
}

pub view Tallies(tallies: List<Tally>, weight: Weight?, is_promise: Bool = false) {
  live columns = tally_columns(is_promise)
  live shown = weight.map(grams => Scale { weight: grams, tallies }.tallies_in_grams()) else tallies
  live table = data_table.table(@shown, tally => tally.flavor.name, @columns)

  unit = if weight is none { "pieces" } else { "grams" }

  <data_table.Table table={@table} label="Each flavor's {unit}" cards={false} class="figures">
    view cell(tally, field) {
      match field {
        "flavor" => <FlavorName flavor={tally.flavor}/>
        "good" => "{amount(tally.good, weight)}"
        "trimmed" => "{amount(tally.trimmed, weight)}"
        "in_press" => "{amount(tally.in_press, weight)}"
        else => "{amount(tally.packed(), weight)}"
      }
    }
  </data_table.Table>
}
