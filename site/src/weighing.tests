import test_tabs { BrowserTab, css, wait }
import ./page_helpers {
  amounts, cells, click, give_order, give_weight, good_length, hue_at, layer_amounts, listed, open,
  pack, press_to_the_end, redraw, reload, rows_in, sheet_text, touch, weight_field, weight_refusal,
  work, work_out,
}

with test_tabs

test "the ribbon's figures are in grams while a weight stands, and in pieces once it's cleared" {
  set_time_limit(480s)
  tab = open()
  pack(tab, "Tricolore")
  give_order(tab, [("Spinach", 1), ("Egg", 2), ("Tomato", 2), ("Egg", 2), ("Spinach", 1)])
  give_weight(tab, "14,624")
  press_to_the_end(tab)
  expect good_length(tab) == "The good length is strokes 31 to 67."
  expect rows_in(tab, ".verdict") == [
    "Egg | 2,440 g | 3,370 g | 358 g",
    "Tomato | 1,144 g | 1,750 g | 178 g",
    "Spinach | 1,152 g | 1,408 g | 2,824 g",
  ]
  expect tab.texts(css(".accounts b")) == ["5,632", "5,632"]
  expect tab.texts(css(".accounts .flavor-egg small")) == ["179 in, 2905 out"]

  give_weight(tab, "")
  expect rows_in(tab, ".verdict")[0] == "Egg | 1,220 | 1,685 | 179" and weight_refusal(tab) == ""
  expect good_length(tab) == "The good length is strokes 31 to 67."
  redraw(tab)
  expect hue_at(tab, 237.8, 17.9) == :chalk and hue_at(tab, 169.4, 118.1) == :chalk
}

test "a weight counts at Enter or on leaving the field, and anything else is refused" {
  set_time_limit(480s)
  tab = open()
  pack(tab, "Plain dough")
  give_order(tab, [("Egg", 9), ("Squid ink", 1), ("Egg", 9)])
  give_weight(tab, "a lot")
  expect weight_refusal(tab)
    == "Give whole grams from 500 to 20,000. Until you do, the figures count pieces."
  give_weight(tab, " 914 ")
  press_to_the_end(tab)
  tab.type(weight_field, "1000")
  wait(500ms)
  expect rows_in(tab, ".verdict") == ["Egg | 0 g | 704 g | 210 g"] and weight_refusal(tab) == ""
  tab.press("tab")
  expect rows_in(tab, ".verdict") == ["Egg | 0 g | 770 g | 230 g"]
    and tab.value(weight_field) == "1,000"

  for entry in ["499", "20001", "750.5", "-800"] {
    give_weight(tab, entry)
    expect weight_refusal(tab)
      == "Give whole grams from 500 to 20,000. Until you do, 1,000 g stands."
    expect rows_in(tab, ".verdict") == ["Egg | 0 g | 770 g | 230 g"]
      and tab.value(weight_field) == entry
  }

  give_weight(tab, "500")
  expect rows_in(tab, ".verdict") == ["Egg | 0 g | 385 g | 115 g"] and weight_refusal(tab) == ""
  give_weight(tab, "20000")
  expect rows_in(tab, ".verdict") == ["Egg | 0 g | 15,405 g | 4,595 g"]
    and weight_refusal(tab) == ""
}

test "a weight outlasts a recipe with another die, clearing the order, Undo and a reload" {
  set_time_limit(480s)
  tab = open()
  give_order(tab, [("Egg", 1), ("Beet", 1)])
  give_weight(tab, "1000")
  pack(tab, "Tagliatelle")
  pack(tab, "Plain dough")
  expect rows_in(tab, ".verdict") == ["Egg | 0 g | 0 g | 1,000 g"]
  click(tab, "Clear the order")
  expect tab.value(weight_field) == "1,000"

  give_weight(tab, "2000")
  click(tab, "Undo")
  expect rows_in(tab, ".verdict") == ["Egg | 0 g | 0 g | 2,000 g"]
  give_weight(tab, "499")
  reload(tab)
  expect tab.value(weight_field) == "2,000" and weight_refusal(tab) == ""
  give_weight(tab, "")
  reload(tab)
  expect tab.value(weight_field) == ""
}

test "a weight can be given by the keys, and Undo in its field takes back the order instead" {
  set_time_limit(480s)
  tab = open()
  give_order(tab, [("Spinach", 1), ("Egg", 3)])
  give_weight(tab, "900")
  tab.press_in("Clear the order", "tab")
  for key in ["2", "5", "0"] { tab.press(key) }
  wait(1s)
  for key in ["0", "enter"] { tab.press(key) }
  expect tab.value(weight_field) == "2,500" and tab.attribute("Trace", "aria-pressed") == "true"

  give_weight(tab, "800")
  tab.press("ctrl+z")
  wait(250ms)
  expect listed(tab) == "spinach 1, egg 1" and tab.value(weight_field) == "800"
  tab.press("ctrl+shift+z")
  wait(250ms)
  expect listed(tab) == "spinach 1, egg 3" and tab.value(weight_field) == "800"

  // While an entry is half typed, Undo only drops that.
  for key in ["0", "ctrl+z", "tab"] { tab.press(key) }
  wait(250ms)
  expect listed(tab) == "spinach 1, egg 3" and tab.value(weight_field) == "800"
}

test "a weight is taken from another tab, and stands even if it can't be saved" {
  set_time_limit(480s)
  tab = open()
  pack(tab, "Plain dough")
  give_order(tab, [("Egg", 1), ("Beet", 1)])
  give_weight(tab, "499")
  tab.store(:local, "weight", "800")
  wait(250ms)
  expect tab.value(weight_field) == "800"
    and rows_in(tab, ".verdict") == ["Egg | 0 g | 0 g | 800 g"]

  tab.set_storage_full(true)
  give_weight(tab, "9000")
  expect tab.value(weight_field) == "9,000"
    and rows_in(tab, ".verdict") == ["Egg | 0 g | 0 g | 9,000 g"]
}

// ## The sheet

fn open_beet_and_saffron() -> BrowserTab {
  tab = open()
  pack(tab, "Tagliatelle")
  give_order(tab, [("Beet", 1), ("Saffron", 3)])
  tab
}

// Each course's columns, and each layer's flavor and rows.
fn loading(tab: BrowserTab) -> List<Text> {
  tab.texts(css(".courses h3")) + rows_in(tab, ".courses").map(row => cells(row)[..2].join(" "))
}

test "a weight puts the sheet in grams, and stays through a reload, a dab and Undo" {
  set_time_limit(480s)
  tab = open_beet_and_saffron()
  work_out(tab)
  (in_pieces, layers, packed) = (sheet_text(tab), loading(tab), amounts(tab))
  give_weight(tab, "15,200")
  in_grams = sheet_text(tab)
  expect loading(tab) == layers and in_grams.contains("It takes 15,200 g of medium dough.")
  expect in_pieces.contains("Pieces") and not in_grams.lower_ascii().contains("piece")
  expect layer_amounts(tab)[..6] == ["200 g", "336 g", "136 g", "216 g", "136 g", "400 g"]
  expect rows_in(tab, ".promise")
    == ["Saffron | 8,532 g | 0 g | 2,282 g | 10,814 g", "Beet | 2,732 g | 0 g | 1,654 g | 4,386 g"]

  reload(tab)
  expect tab.value(weight_field) == "15,200" and sheet_text(tab) == in_grams
  tab.click("Pack")
  tab.click("Tomato")
  touch(tab, 60, 32)
  expect sheet_text(tab) == "" and amounts(tab) != packed
  give_weight(tab, "7,600")
  click(tab, "Undo")
  expect amounts(tab) == packed and tab.value(weight_field) == "7,600"
  expect layer_amounts(tab)[0] == "100 g"

  give_weight(tab, "")
  expect sheet_text(tab) == in_pieces
}

test "layers of under a gram read 0 g, and the sheet still makes the batch's weight" {
  set_time_limit(480s)
  tab = open()
  pack(tab, "Tagliatelle")
  give_order(tab, [("Egg", 1), ("Spinach", 9)])
  work_out(tab)
  expect layer_amounts(tab)[..6] == ["2", "6", "50", "162", "186", "202"]
  give_weight(tab, "500")
  expect layer_amounts(tab)[..6] == ["0 g", "0 g", "3 g", "11 g", "13 g", "13 g"]
  expect rows_in(tab, ".promise")
    == ["Egg | 34 g | 16 g | 41 g | 91 g", "Spinach | 282 g | 38 g | 89 g | 409 g"]
}

test "a weight doesn't abandon the work or restart the batch, and the sheet's grams come true" {
  set_time_limit(480s)
  tab = open_beet_and_saffron()
  tab.click("Work it out")
  expect test_tabs.becomes_true(300ms, () => work(tab) == "Working it out…")
  tab.type(weight_field, "1234")
  tab.press("enter")
  expect work(tab) == "Working it out…" and tab.value(weight_field) == "1,234"
  wait(750ms)
  expect sheet_text(tab).contains("It takes 1,234 g of medium dough.")
  expect layer_amounts(tab).sum(it => it.replace(" g", "").to_int() else 0) == 1234
  (layers, promised) = (loading(tab), rows_in(tab, ".promise"))

  press_to_the_end(tab)
  expect rows_in(tab, ".verdict") == promised.map(row => cells(row)[..4].join(" | "))
  give_weight(tab, "")
  expect tab.texts(css(".accounts b")) == ["5,632", "5,632"]
  work_out(tab)
  expect tab.texts(css(".accounts b")) == ["0", "0"] and loading(tab) == layers
}
