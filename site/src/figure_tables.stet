// The tables of each flavor's figures and of a course's layers.
import extra/data_table { Column }
import ./amounts { LayerRow, TallyRow, Unit }
import ./dough { Flavor }

fn column(field: Str, label: Str, numeric: Bool = true) -> Column {
  data_table.column(field, label, numeric: numeric, has_data: false)
}

view FlavorName(flavor: Flavor) {
  <span class="swatch flavor-{flavor.name}"></span>{flavor.label}
}

fn tally_columns(is_promise: Bool) -> List<Column> {
  var columns: List<Column> = [
    column("flavor", "Flavor", numeric: false),
    column("good", "Good"),
    column("trimmed", "Trimmed"),
    column("in_press", if is_promise { "Left over" } else { "In the press" }),
  ]

  if is_promise { columns.push(column("total", "Total")) }
  columns
}

pub view Tallies(tallies: List<TallyRow>, unit: Unit, is_promise: Bool = false) {
  live columns = tally_columns(is_promise)
  live table = data_table.table(tallies, tally => tally.flavor.name, @columns)

  <data_table.Table table={@table} label="Each flavor's {unit.name}" cards={false} class="figures">
    view cell(tally, field) {
      match field {
        "flavor" => <FlavorName flavor={tally.flavor}/>
        "good" => "{tally.good.for_table()}"
        "trimmed" => "{tally.trimmed.for_table()}"
        "in_press" => "{tally.in_press.for_table()}"
        else => "{tally.total.for_table()}"
      }
    }
  </data_table.Table>
}

pub view Layers(layers: List<LayerRow>, unit: Unit, label: Str) {
  live columns = [
    column("flavor", "Flavor", numeric: false),
    column("rows", "Rows"),
    column("amount", unit.heading),
  ]
  live table = data_table.table(layers, layer => "{layer.first_row}", @columns)

  <data_table.Table table={@table} label={label} cards={false} class="figures">
    view cell(layer, field) {
      match field {
        "flavor" => <FlavorName flavor={layer.flavor}/>
        "rows" => "{layer.first_row} to {layer.last_row}"
        else => "{layer.amount.for_table()}"
      }
    }
  </data_table.Table>
}
