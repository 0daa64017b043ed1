import json
import test_tabs { BrowserTab, css, wait }
import ./helpers
import ./page_helpers {
  amounts, cells, click, drag, good_length, hue_at, listed, open, order, pack, press_to_the_end,
  redraw, reload, rows_in, sheet_text, touch, weight_field, work, work_out,
}
import ./recipes { Recipe, Setup }
import ./sheet { Sheet }

with test_tabs

test "a finished ribbon is judged against each order that she gives it" {
  set_time_limit(480s)
  tab = open()
  pack(tab, "Tricolore")
  order(tab, [("Spinach", 1), ("Egg", 2), ("Tomato", 2), ("Egg", 2), ("Spinach", 1)])
  press_to_the_end(tab)
  expected: List<Text> = [
    "Egg | 1,220 | 1,685 | 179",
    "Tomato | 572 | 875 | 89",
    "Spinach | 576 | 704 | 1,412",
  ]
  expect good_length(tab) == "The good length is strokes 31 to 67."
  expect rows_in(tab, ".verdict") == expected
  redraw(tab)
  expect hue_at(tab, 237.8, 17.9) == :chalk and hue_at(tab, 169.4, 118.1) == :chalk

  for k in 1..=5 { tab.type("Width of stripe {k}", "1 part") }
  redraw(tab)
  expect hue_at(tab, 237.8, 17.9) == :tomato and hue_at(tab, 169.4, 118.1) == :tomato
  expect good_length(tab) == "There's no good length."
  expect rows_in(tab, ".verdict")[0] == "Egg | 0 | 2,905 | 179"

  for _ in 0..3 { tab.press("ctrl+z") }
  wait(250ms)
  expect listed(tab) == "spinach 1, egg 2, tomato 2, egg 2, spinach 1"
  expect rows_in(tab, ".verdict") == expected

  click(tab, "Clear the order")
  expect listed(tab) == "" and good_length(tab) == "" and tab.is_visible("Push again")
}

test "the form keeps an order to two to seven stripes whose neighbors differ" {
  set_time_limit(480s)
  tab = open()
  order(tab, [("Spinach", 1), ("Egg", 1)])
  expect tab.is_disabled("Remove stripe 1")
  for _ in 0..5 { tab.click("Add a stripe") }
  expect tab.is_disabled("Add a stripe") and tab.is_focused("Flavor of stripe 7")

  click(tab, "Remove stripe 3")
  expect tab.texts(css(".order [role=alert]"))
    == ["Stripes 2 and 3 must differ. Until they do, the last order stands."]

  // That list was never an order, so Undo takes back the seventh stripe.
  click(tab, "Undo")
  expect listed(tab) == "spinach 1, egg 1, tomato 1, egg 1, tomato 1, egg 1"
  expect tab.count(css(".order [role=alert]")) == 0

  tab.click("Remove stripe 3")
  tab.click("Clear the order")
  expect listed(tab) == "" and tab.is_focused("Start an order")
}

test "an order can be given by the keys alone, and a width's digit doesn't choose a tool" {
  set_time_limit(480s)
  tab = open()
  tab.press_in("Stripes", "enter")
  for key in ["tab", "enter", "b", "tab", "3"] { tab.press(key) }
  wait(250ms)
  expect listed(tab) == "beet 3, egg 1" and tab.attribute("Trace", "aria-pressed") == "true"
}

test "the page lists the sheet that's worked out, and pushing gives what it promised" {
  set_time_limit(480s)
  tab = open()
  pack(tab, "Tricolore")
  order(tab, [("Spinach", 1), ("Egg", 1), ("Tomato", 1), ("Egg", 1), ("Spinach", 1)])
  tab.click("Work it out")
  expect test_tabs.becomes_true(300ms, () => work(tab) == "Working it out…")
  wait(500ms)
  expect work(tab) == "The press is packed by the sheet below."

  five = helpers.striped([(:spinach, 1), (:egg, 1), (:tomato, 1), (:egg, 1), (:spinach, 1)])
  sheet = Sheet.work_out(five, Recipe.tricolore.setup().die)
  (courses, run) = (sheet.courses(), sheet.good_length)
  expect tab.texts(css(".loading-sheet > p:not(.muted)")) == [
    "For spinach 1, egg 1, tomato 1, egg 1, spinach 1, through 1 opening. "
      + "It takes 7,312 pieces of medium dough.",
    "Push to the end for a good length of {run.length()} strokes: strokes {run.first} to {run.last}.",
  ]
  expect tab.texts(css(".courses h3")) == List.filled_by(
    6,
    k => "Course {k + 1}: columns {courses[k].first_column} to {courses[k].last_column}",
  )
  expect rows_in(tab, ".courses") == courses
    .flat_map(course => course.layers)
    .map(it => "{it.flavor.label} | {it.first_row} to {it.last_row} | {it.amount.with_commas()}")

  promised = rows_in(tab, ".promise").map(cells)
  expect promised.map(row => row[0] + " " + row[4].replace(",", "")) == amounts(tab)
  press_to_the_end(tab)
  expect good_length(tab) == "The good length is strokes {run.first} to {run.last}."
  expect rows_in(tab, ".verdict") == promised.map(row => row[..4].join(" | "))
}

test "a change abandons the work, and the keys can ask for it again and reach the sheet" {
  set_time_limit(480s)
  tab = open()
  order(tab, [("Spinach", 1), ("Egg", 1)])
  before = amounts(tab)
  tab.click("Work it out")
  expect test_tabs.becomes_true(300ms, () => work(tab) == "Working it out…")
  tab.type("Width of stripe 2", "4 parts")
  wait(1s)
  expect work(tab) == "This repacks the press for the order."
  expect amounts(tab) == before and sheet_text(tab) == ""

  tab.press_in("Work it out", "enter")
  wait(750ms)
  tab.press("tab")
  expect tab.is_focused(css(".verdict .figures"))
  tab.press("tab")
  expect sheet_text(tab).contains("For spinach 1, egg 4,") and tab.is_focused("Print")
}

test "a refusal says why, and leaves the packing and Undo as they were" {
  set_time_limit(480s)
  tab = open()
  pack(tab, "Tagliatelle")
  order(tab, [])
  for _ in 0..5 { tab.click("Add a stripe") }
  before = amounts(tab)
  work_out(tab)
  expect work(tab) == "A course would need 21 layers, and hands can pack 16. Nothing has changed."
  expect amounts(tab) == before

  tab.click("Metal")
  drag(tab, (124, 10), (124, 32))
  sealed = amounts(tab)
  work_out(tab)
  expect work(tab) == "No opening is clear. Nothing has changed."
  expect amounts(tab) == sealed and tab.count(css(".loading-sheet")) == 0
  click(tab, "Undo")
  expect sealed != before and amounts(tab) == before
}

test "a sheet outlasts a reload, goes at one dab, and is back after Undo" {
  set_time_limit(480s)
  tab = open()
  order(tab, [("Spinach", 2), ("Egg", 2)])
  work_out(tab)

  // This order has the same packing as the last, but its own sheet.
  for k in 1..=2 { tab.type("Width of stripe {k}", "1 part") }
  work_out(tab)
  (sheet, packed) = (sheet_text(tab), amounts(tab))
  expect sheet.contains("For spinach 1, egg 1,")
  reload(tab)
  expect listed(tab) == "spinach 1, egg 1" and amounts(tab) == packed and sheet_text(tab) == sheet

  tab.click("Pack")
  touch(tab, 60, 32)
  expect sheet_text(tab) == "" and listed(tab) == "spinach 1, egg 1"
  tab.click("Push")
  wait(2s)
  expect good_length(tab) == "The good length is strokes 1 to 5."
  expect rows_in(tab, ".verdict")[1] == "Beet | 0 | 0 | 32"

  click(tab, "Undo")
  expect sheet_text(tab) == sheet

  click(tab, "Clear the order")
  reload(tab)
  tab.click("Stripes")
  expect tab.is_visible("Start an order") and sheet_text(tab) == "" and amounts(tab) == packed
}

// As the page saved a design before there were orders: soft ink, and no metal.
fn old_design() -> Text {
  doughs = List.filled(8192, Text(`{"flavor":"ink","firmness":"soft"}`)).join(",")
  metal = List.filled(576, Text("false")).join(",")
  `{"packing":{"doughs":[` + doughs + `]},"die":{"metal":[` + metal + `]}}`
}

test "an old design still opens, and outlasts an order that's given on a recipe" {
  set_time_limit(480s)
  tab = open()
  tab.store(:local, "setup", old_design())
  reload(tab)
  expect amounts(tab) == ["Squid ink 8192"] and not tab.is_visible("The order")

  pack(tab, "Tricolore")
  order(tab, [("Beet", 9), ("Saffron", 3)])
  reload(tab)
  expect amounts(tab) == ["Squid ink 8192"] and tab.is_visible("The order")
  expect listed(tab) == "beet 9, saffron 3"
}

// As the page saved it while a stroke could be good without any ink.
fn old_sheet() -> Text {
  [
    `{"stripes":` + json.encode(helpers.thin_ink()),
    `"die":` + json.encode(helpers.divided()),
    `"loading":{"flavors":["spinach","egg","ink","egg","tomato","spinach","egg","ink","egg","tomato"]`,
    `"columns":[0,18,43,67,75,112,128]`,
    `"rows":[[0,2,9,11,20,32,43,56,60,62,64],[0,2,6,9,25,32,38,53,55,57,64]`,
    `[0,13,24,26,28,32,38,43,45,51,64],[0,12,18,22,24,33,39,45,47,49,64]`,
    `[0,16,21,23,27,31,36,41,43,46,64],[0,2,4,6,8,20,22,44,50,55,64]]}`,
    `"good_length":{"first":50,"last":78}`,
    `"tallies":[{"flavor":"egg","good":925,"trimmed":1775,"in_press":416}`,
    `{"flavor":"tomato","good":475,"trimmed":829,"in_press":612}`,
    `{"flavor":"spinach","good":441,"trimmed":776,"in_press":494}`,
    `{"flavor":"ink","good":15,"trimmed":396,"in_press":126}]}`,
  ].join(",")
}

test "an older sheet's packing and order open without its promise, and its stripe is too thin" {
  set_time_limit(480s)
  older = json.try_decode<Sheet>(old_sheet()) else panic("an older sheet can be read")
  tab = open()
  tab.store(:local, "setup", json.encode(older.setup()))
  tab.store(:local, "stripes", json.encode(older.stripes))
  tab.store(:local, "sheet", old_sheet())
  reload(tab)
  packed: List<Text> = ["Egg 3116", "Tomato 1916", "Spinach 1711", "Squid ink 537"]
  expect listed(tab) == "spinach 9, egg 9, ink 1, egg 9, tomato 9"
  expect amounts(tab) == packed and sheet_text(tab) == ""

  work_out(tab)
  expect work(tab) == "A stripe is too thin for this die. Nothing has changed."
  expect amounts(tab) == packed and sheet_text(tab) == "" and tab.is_disabled("Undo")
}

// One of the two longest sheets: that with the most layers, or that with every flavor.
fn open_long_sheet(has_most_layers: Bool) -> BrowserTab {
  tab = open()
  die = helpers.comb(if has_most_layers { 4 } else { 2 })
  tab.store(:local, "setup", json.encode(Setup { ..Recipe.blank.setup(), die }))
  reload(tab)
  tab.resize(320, 640)
  flavors = ["Squid ink", "Saffron", "Spinach", "Tomato", "Beet", "Egg", "Squid ink"]
  order(tab, flavors[..if has_most_layers { 4 } else { 7 }].map(flavor => (flavor, 1)))
  work_out(tab)
  tab
}

test "the longest sheets fit a phone with all their figures, and print alone on one page" {
  set_time_limit(480s)
  (has_most_layers, layers, flavors) = each((true, 16, 4), (false, 14, 6))
  tab = open_long_sheet(has_most_layers)
  tab.type(weight_field, each("", "20000"))
  tab.press("enter")
  for (width, height) in [(320, 640), (844, 390)] {
    tab.resize(width, height)
    (panel, table) = (tab.bounding_box(css("#stripes")), tab.bounding_box(css("canvas")))
    expect panel.x + panel.width <= F64(width) and panel.height > 150.0 and table.height > 150.0
    expect not panel.overlaps(table) and not tab.overflows_horizontally(css("#stripes"))
    expect tab.bounding_boxes(css("td")).all(cell => cell.x + cell.width <= F64(width) - 8.0)
    expect rows_in(tab, ".verdict").size == flavors
  }

  // Both A4 and Letter have this much room, within margins of 15 mm.
  tab.resize(680, 940)
  tab.set_printing(true)
  for other in ["canvas", "h1", "footer", ".order", ".verdict", "button"] {
    expect not tab.is_visible(css(other))
  }

  expect rows_in(tab, ".courses").size == 6 * layers and rows_in(tab, ".promise").size == flavors
  page = tab.bounding_box(css("html"))
  expect page.height <= 940.0
  expect tab.bounding_boxes(css(".loading-sheet td"))
    .all(cell => cell.x + cell.width <= 680.0 and cell.y + cell.height <= page.height)
}
