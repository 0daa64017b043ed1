// A verdict in words and figures.
import extra/data_table { Column }
import ./dough { Flavor }
import ./verdict { Run, Tally }

pub fn strokes_in(run: Run) -> Text { span("stroke", run.first, run.last) }

// Such as "row 3" or "rows 3 to 9".
pub fn span(noun: Str, first: Int, last: Int) -> Text {
  if first == last { "{noun} {first}" } else { "{noun}s {first} to {last}" }
}

pub fn column(field: Str, label: Str, numeric: Bool = true) -> Column {
  data_table.column(field, label, numeric: numeric, has_data: false)
}

pub view FlavorName(flavor: Flavor) {
  <span class="swatch flavor-{flavor.name}"></span>{flavor.label}
}

pub view Tallies(tallies: List<Tally>) {
  live columns = [
    column("flavor", "Flavor", numeric: false),
    column("good", "Good"),
    column("trimmed", "Trimmed"),
    column("in_press", "In the press"),
  ]
  live table = data_table.table(tallies, tally => tally.flavor.name, @columns)

  <data_table.Table table={@table} label="Each flavor's pieces" cards={false} class="figures">
    view cell(tally, field) {
      match field {
        "flavor" => <FlavorName flavor={tally.flavor}/>
        "good" => "{tally.good.with_commas()}"
        "trimmed" => "{tally.trimmed.with_commas()}"
        else => "{tally.in_press.with_commas()}"
      }
    }
  </data_table.Table>
}
