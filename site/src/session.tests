import test_tabs { BrowserTab, wait }
import ./page_helpers {
  amounts, click, drag, draw_line_of_ink, flag, good_length, listed, open, order, pack,
  press_to_the_end, reload, sheet_text, status, touch, work_out,
}

with test_tabs

test "Undo of a dab on a recipe puts back the saved design and its sheet, and Redo saves the dab" {
  set_time_limit(480s)
  tab = open()
  pack(tab, "Tricolore")
  order(tab, flag)
  work_out(tab)
  promised = sheet_text(tab)
  pack(tab, "Harlequin")
  tab.click("Beet")
  touch(tab, 60, 20)
  dabbed = amounts(tab)
  expect dabbed.any(amount => amount.starts_with("Beet"))

  click(tab, "Undo")
  if each(false, true) {
    click(tab, "Redo")
    reload(tab)
    expect amounts(tab) == dabbed and sheet_text(tab) == ""
  } else {
    reload(tab)
    expect amounts(tab) == ["Egg 2198", "Tomato 2545", "Spinach 2569"]
    expect promised != "" and sheet_text(tab) == promised
  }
}

test "Undo of working it out on a recipe puts back the saved design, and the order stands" {
  set_time_limit(480s)
  tab = open()
  line = draw_line_of_ink(tab)
  pack(tab, "Tricolore")
  order(tab, flag)
  work_out(tab)
  expect sheet_text(tab) != ""
  click(tab, "Undo")
  expect status(tab) == "Layers packed along the barrel come out as stripes."

  reload(tab)
  expect amounts(tab) == line and sheet_text(tab) == ""
  expect listed(tab) == "spinach 1, egg 1, tomato 1"
}

// The tour has laid its Candy twist just before.
fn tour_at_feathers() -> BrowserTab {
  tab = open()
  wait(130s)
  expect test_tabs.becomes_true(20s, () => status(tab).starts_with("Round pellets"))
  tab
}

test "Undo and Redo in the tour save nothing, so the tour runs again and her drawing is safe" {
  set_time_limit(480s)
  first = tour_at_feathers()
  click(first, "Undo")
  expect status(first).starts_with("Candy twist")

  second = open()
  expect status(second).starts_with("Flat slabs go in.")
  line = draw_line_of_ink(second)
  for button in ["Redo", "Undo", "Undo", "Redo"] { click(first, button) }
  expect status(first).starts_with("Candy twist")
  reload(second)
  expect amounts(second) == line
}

test "Pack or Dye on metal leaves the ribbon, the sheet and Undo, until the sweep reaches dough" {
  set_time_limit(480s)
  tab = open()
  pack(tab, "Tricolore")
  order(tab, flag)
  work_out(tab)
  press_to_the_end(tab)
  (promised, packed) = (sheet_text(tab), amounts(tab))
  tab.click("Pack")
  touch(tab, 121.5, 4.5)
  tab.click("Dye")
  touch(tab, 121.5, 83 + 4.5)
  expect good_length(tab) == "The good length is strokes 1 to 88." and sheet_text(tab) == promised

  click(tab, "Undo")
  expect status(tab).starts_with("Layers packed") and sheet_text(tab) == ""
  click(tab, "Redo")
  tab.click("Pack")
  drag(tab, (121.5, 4.5), (60, 4.5))
  expect amounts(tab) != packed and sheet_text(tab) == ""
  click(tab, "Undo")
  expect amounts(tab) == packed and sheet_text(tab) == promised
}

test "Pack on a recipe's metal doesn't replace the saved design" {
  set_time_limit(480s)
  tab = open()
  line = draw_line_of_ink(tab)
  pack(tab, "Tricolore")
  touch(tab, 121.5, 4.5)
  expect status(tab) == "Layers packed along the barrel come out as stripes."
  reload(tab)
  expect amounts(tab) == line
}
