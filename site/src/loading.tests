fn thirds() -> Loading { Loading.flat([:spinach, :egg, :tomato], [1, 1, 1]) }

test "flat layers share the rows, and even one with no share is two thick" {
  expect thirds().columns == [0, 21, 42, 64, 85, 106, 128] and thirds().rows[5] == [0, 21, 42, 64]
  expect Loading.flat([:egg, :ink, :egg], [0, 7, 0]).rows[0] == [0, 2, 62, 64]
}

test "an edge moves as far as the limits allow, and the outer ones stay" {
  var loading = thirds()
  expect loading.shift_course(1, -13) and not loading.shift_course(1, -1)
  expect loading.shift_course(5, 14) and not loading.shift_course(5, 1)
  expect loading.shift_layer(2, 1, 19) and not loading.shift_layer(2, 1, 1)
  expect not loading.shift_course(0, 1) and not loading.shift_layer(0, 3, -1)
  expect loading.columns == [0, 8, 42, 64, 85, 120, 128] and loading.rows[2] == [0, 40, 42, 64]
}

test "each cell is packed with the flavor of its layer, in medium dough" {
  var loading = thirds()
  expect loading.shift_layer(1, 1, 9)
  packing = loading.packing()
  cells = [(20, 20), (20, 21), (21, 29), (41, 30), (42, 29), (127, 42), (0, 63)]
  expect cells.map(((column, row)) => packing.at(grid.cell_at(column, row)).flavor)
    == [:spinach, :egg, :spinach, :egg, :egg, :tomato, :tomato]
  expect packing.doughs.all(dough => dough.firmness == :medium)
}

test "a saved loading is read back, unless it breaks the limits" {
  saved = json.encode(thirds())
  expect json.try_decode<Loading>(saved) == thirds()
  expect json.try_decode<Loading>(saved.replace("106", "121")) is none
  expect json.try_decode<Loading>(saved.replace("42,64]", "63,64]")) is none
}
