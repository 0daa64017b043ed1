import ./sheet { Layer }

// The whole, then a flavor's figures, and then its layer.
fn printed(weight: Weight?) -> List<Text> {
  tally = Tally { flavor: :egg, good: 1000, trimmed: 600, in_press: 400 }
  layer = Layer { flavor: :egg, first_row: 1, last_row: 64, pieces: 500 }
  shown = Figures.of([tally], [Course { first_column: 1, last_column: 8, layers: [layer] }], weight)
  row = shown.tallies[0]
  cells = [row.good, row.trimmed, row.in_press, row.total, shown.courses[0].layers[0].amount]
  [shown.whole.for_sentence()] + cells.map(cell => cell.for_table())
}

test "every figure is in grams while a weight stands, and otherwise in pieces" {
  expect printed(none) == ["2,000 pieces", "1,000", "600", "400", "2,000", "500"]
  expect printed(5000) == ["5,000 g", "2,500 g", "1,500 g", "1,000 g", "5,000 g", "1,250 g"]
}
