import ./helpers
import ./recipes { Recipe }

test "a setup is read back as it was saved, firmness and metal included" {
  setup = Setup { packing: Recipe.all[each(0..7)].setup().packing, die: helpers.maze(1, 0.3) }
  is_same = json.try_decode<Setup>(json.encode(setup)) == setup
  expect is_same
}

test "a saved packing or die of the wrong size is refused" {
  expect json.try_decode<Packing>(`{"doughs":[{"flavor":"egg","firmness":"soft"}]}`) is none
  expect json.try_decode<Die>(`{"metal":[true]}`) is none
}
