// A verdict in words and figures.
import extra/data_table { Column }
import ./dough { Flavor }
import ./verdict { Run, Tally }

pub fn strokes_in(run: Run) -> Text {
  if run.length() == 1 { "stroke {run.first}" } else { "strokes {run.first} to {run.last}" }
}

pub fn column(field: Str, label: Str, numeric: Bool = true) -> Column {
  data_table.column(field, label, numeric: numeric, has_data: false)
}

pub view FlavorName(flavor: Flavor) {
  <span class="swatch flavor-{flavor.name}"></span>{flavor.label}
}

fn tally_columns(is_promise: Bool) -> List<Column> {
  var columns: List<Column> = [
    column("flavor", "Flavor", numeric: false),
    column("good", "Good"),
    column("trimmed", "Trimmed"),
    column("in_press", if is_promise { "Left over" } else { "In the press" }),
  ]

  if is_promise { columns.push(column("total", "Total")) }
  columns
}

pub view Tallies(tallies: List<Tally>, is_promise: Bool = false) {
  live columns = tally_columns(is_promise)
  live table = data_table.table(tallies, tally => tally.flavor.name, @columns)

  <data_table.Table table={@table} label="Each flavor's pieces" cards={false} class="figures">
    view cell(tally, field) {
      match field {
        "flavor" => <FlavorName flavor={tally.flavor}/>
        "good" => "{tally.good.with_commas()}"
        "trimmed" => "{tally.trimmed.with_commas()}"
        "in_press" => "{tally.in_press.with_commas()}"
        else => "{tally.packed().with_commas()}"
      }
    }
  </data_table.Table>
}
