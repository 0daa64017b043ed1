import json
import test_tabs { BrowserTab, css, wait }
import ./helpers
import ./page_helpers {
  amounts, click, drag, draw_line_of_ink, flag, give_order, give_weight, good_length, lay_stencil,
  listed, open, open_flag_sheet, pack, press_to_the_end, reload, rows_in, sheet_text, status, touch,
  weight_field, work, work_out,
}

with test_tabs

// What the flag's sheet packs on Tricolore's die.
const flag_packing: List<Text> = ["Egg 2198", "Tomato 2545", "Spinach 2569"]

// ## After a reload

test "what she has packed is still there after a reload" {
  set_time_limit(480s)
  tab = open()
  _ = draw_line_of_ink(tab)
  reload(tab)
  expect tab.texts(css(".accounts li span")) == ["Egg", "Squid ink"]
  expect status(tab) == "A recipe of your own."
}

test "whatever she made last outlasts a look at a recipe and a reload" {
  set_time_limit(480s)
  tab = open()
  for k, way in ["Pack", "Metal", "Carve", "Dye", "Stencils", "Undo"] {
    wait(500ms)
    before = amounts(tab)
    match way {
      "Stencils" => {
        tab.click("Repack")
        press_to_the_end(tab)
        tab.click("Dye")
        lay_stencil(tab, "Bars")
      }
      "Undo" => {
        tab.click("Tomato")
        drag(tab, (10, 10), (30, 10))
        drag(tab, (10, 20), (30, 20))
        tab.click("Undo")
      }
      else => {
        tab.click(way)
        drag(tab, (96, 83 + 28 - F32(k) * 8), (114, 83 + 28 - F32(k) * 8))
      }
    }

    wait(500ms)
    made = amounts(tab)
    pack(tab, "Harlequin")
    reload(tab)
    expect made != before and amounts(tab) == made
  }
}

test "a sheet outlasts a reload, goes at one dab, and is back after Undo" {
  set_time_limit(480s)
  tab = open()
  give_order(tab, [("Spinach", 2), ("Egg", 2)])
  work_out(tab)

  // This order has the same packing as the last, but its own sheet.
  for k in 1..=2 { tab.type("Width of stripe {k}", "1 part") }
  work_out(tab)
  (sheet, packed) = (sheet_text(tab), amounts(tab))
  expect sheet.contains("For spinach 1, egg 1,")
  reload(tab)
  expect listed(tab) == "spinach 1, egg 1" and amounts(tab) == packed and sheet_text(tab) == sheet

  tab.click("Pack")
  touch(tab, 60, 32)
  expect sheet_text(tab) == "" and listed(tab) == "spinach 1, egg 1"
  tab.click("Push")
  wait(2s)
  expect good_length(tab) == "The good length is strokes 1 to 5."
  expect rows_in(tab, ".verdict")[1] == "Beet | 0 | 0 | 32"

  click(tab, "Undo")
  expect sheet_text(tab) == sheet

  click(tab, "Clear the order")
  reload(tab)
  tab.click("Stripes")
  expect tab.is_visible("Start an order") and sheet_text(tab) == "" and amounts(tab) == packed
}

test "Pack on a recipe's metal doesn't replace the saved design" {
  set_time_limit(480s)
  tab = open()
  line = draw_line_of_ink(tab)
  pack(tab, "Tricolore")
  touch(tab, 121.5, 4.5)
  expect status(tab) == "Layers packed along the barrel come out as stripes."
  reload(tab)
  expect amounts(tab) == line
}

// ## Two tabs

fn set_first_width(tab: BrowserTab, width: Str) {
  tab.type("Width of stripe 1", width)
  wait(250ms)
}

test "another tab's order takes a sheet away at the next reload, until its own order is back" {
  set_time_limit(480s)
  first = open_flag_sheet()
  promised = sheet_text(first)
  set_first_width(open(), "2 parts")
  expect promised != "" and sheet_text(first) == promised

  reload(first)
  expect listed(first) == "spinach 2, egg 1, tomato 1"
  expect amounts(first) == flag_packing and sheet_text(first) == ""
  set_first_width(first, "1 part")
  expect sheet_text(first) == promised
}

test "a design is saved with its order, though another tab has saved a different one" {
  set_time_limit(480s)
  first = open()
  pack(first, "Tricolore")
  give_order(first, flag)
  second = open()
  set_first_width(second, "2 parts")
  work_out(first)
  reload(second)
  expect listed(second) == "spinach 1, egg 1, tomato 1" and amounts(second) == flag_packing
  expect sheet_text(second) != "" and sheet_text(second) == sheet_text(first)
}

// ## Undo and Redo

test "Undo of the first design that she makes leaves it saved" {
  set_time_limit(480s)
  tab = open()
  line = draw_line_of_ink(tab)
  click(tab, "Undo")
  expect amounts(tab) == ["Egg 7312"]
  reload(tab)
  expect amounts(tab) == line and tab.is_disabled("Undo")
}

test "Undo of a dab on a recipe puts back the saved design and its sheet, and Redo saves the dab" {
  set_time_limit(480s)
  tab = open_flag_sheet()
  promised = sheet_text(tab)
  pack(tab, "Harlequin")
  tab.click("Beet")
  touch(tab, 60, 20)
  dabbed = amounts(tab)
  expect dabbed.any(amount => amount.starts_with("Beet"))

  click(tab, "Undo")
  if each(false, true) {
    click(tab, "Redo")
    reload(tab)
    expect amounts(tab) == dabbed and sheet_text(tab) == ""
  } else {
    reload(tab)
    expect amounts(tab) == flag_packing
    expect promised != "" and sheet_text(tab) == promised
  }
}

test "Undo of working it out on a recipe puts back the saved design, and the order stands" {
  set_time_limit(480s)
  tab = open()
  line = draw_line_of_ink(tab)
  pack(tab, "Tricolore")
  give_order(tab, flag)
  work_out(tab)
  expect sheet_text(tab) != ""
  click(tab, "Undo")
  expect status(tab) == "Layers packed along the barrel come out as stripes."

  reload(tab)
  expect amounts(tab) == line and sheet_text(tab) == ""
  expect listed(tab) == "spinach 1, egg 1, tomato 1"
}

// The tour has laid its Candy twist just before.
fn tour_at_feathers() -> BrowserTab {
  tab = open()
  wait(130s)
  expect test_tabs.becomes_true(20s, () => status(tab).starts_with("Round pellets"))
  tab
}

test "Undo and Redo in the tour save nothing, so the tour runs again and her drawing is safe" {
  set_time_limit(480s)
  first = tour_at_feathers()
  click(first, "Undo")
  expect status(first).starts_with("Candy twist")

  second = open()
  expect status(second).starts_with("Flat slabs go in.")
  line = draw_line_of_ink(second)
  for button in ["Redo", "Undo", "Undo", "Redo"] { click(first, button) }
  expect status(first).starts_with("Candy twist")
  reload(second)
  expect amounts(second) == line
}

// ## Saved data that's damaged or old

test "a sheet or a design that can't be read is left out, and the rest opens" {
  set_time_limit(480s)
  chevrons = open()
  wait(500ms)
  chevrons_packing = amounts(chevrons)
  chevrons.close()

  tab = open_flag_sheet()
  give_weight(tab, "1,000")
  for (key, packing) in [("sheet", flag_packing), ("setup", chevrons_packing)] {
    tab.store(:local, key, "oops")
    reload(tab)
    expect amounts(tab) == packing and sheet_text(tab) == ""
    expect listed(tab) == "spinach 1, egg 1, tomato 1" and tab.value(weight_field) == "1,000"
  }

  expect status(tab).starts_with("Flat slabs go in.")
}

// As the page saved a design before there were orders: soft ink, and no metal.
fn old_design() -> Text {
  doughs = List.filled(8192, Text(`{"flavor":"ink","firmness":"soft"}`)).join(",")
  metal = List.filled(576, Text("false")).join(",")
  `{"packing":{"doughs":[` + doughs + `]},"die":{"metal":[` + metal + `]}}`
}

test "an old design still opens, and outlasts an order that's given on a recipe" {
  set_time_limit(480s)
  tab = open()
  tab.store(:local, "setup", old_design())
  reload(tab)
  expect amounts(tab) == ["Squid ink 8192"] and not tab.is_visible("The order")

  pack(tab, "Tricolore")
  give_order(tab, [("Beet", 9), ("Saffron", 3)])
  reload(tab)
  expect amounts(tab) == ["Squid ink 8192"] and tab.is_visible("The order")
  expect listed(tab) == "beet 9, saffron 3"
}

// As the page saved it while a stroke could be good without any ink.
fn old_sheet() -> Text {
  [
    `{"stripes":` + json.encode(helpers.thin_ink()),
    `"die":` + json.encode(helpers.divided()),
    `"loading":{"flavors":["spinach","egg","ink","egg","tomato","spinach","egg","ink","egg","tomato"]`,
    `"columns":[0,18,43,67,75,112,128]`,
    `"rows":[[0,2,9,11,20,32,43,56,60,62,64],[0,2,6,9,25,32,38,53,55,57,64]`,
    `[0,13,24,26,28,32,38,43,45,51,64],[0,12,18,22,24,33,39,45,47,49,64]`,
    `[0,16,21,23,27,31,36,41,43,46,64],[0,2,4,6,8,20,22,44,50,55,64]]}`,
    `"good_length":{"first":50,"last":78}`,
    `"tallies":[{"flavor":"egg","good":925,"trimmed":1775,"in_press":416}`,
    `{"flavor":"tomato","good":475,"trimmed":829,"in_press":612}`,
    `{"flavor":"spinach","good":441,"trimmed":776,"in_press":494}`,
    `{"flavor":"ink","good":15,"trimmed":396,"in_press":126}]}`,
  ].join(",")
}

test "an older sheet's packing and order open without its promise, and its stripe is too thin" {
  set_time_limit(480s)
  older = json.try_decode<Sheet>(old_sheet()) else panic("an older sheet can be read")
  tab = open()
  tab.store(:local, "setup", json.encode(older.setup()))
  tab.store(:local, "stripes", json.encode(older.order()))
  tab.store(:local, "sheet", old_sheet())
  reload(tab)
  packed: List<Text> = ["Egg 3116", "Tomato 1916", "Spinach 1711", "Squid ink 537"]
  expect listed(tab) == "spinach 9, egg 9, ink 1, egg 9, tomato 9"
  expect amounts(tab) == packed and sheet_text(tab) == ""

  work_out(tab)
  expect work(tab) == "A stripe is too thin for this die. Nothing has changed."
  expect amounts(tab) == packed and sheet_text(tab) == "" and tab.is_disabled("Undo")
}
