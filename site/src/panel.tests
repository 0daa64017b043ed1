import test_tabs { BrowserTab, css, wait }
import ./app { hue_at, open, pack, press_to_the_end, redraw }

with test_tabs

// Opens the panel, and lists these stripes.
fn order(tab: BrowserTab, list: [(Str, Int)]) {
  tab.click("Stripes")
  tab.click("Start an order")
  for position, (flavor, parts) in list {
    if position >= 2 { tab.click("Add a stripe") }
    tab.type("Flavor of stripe {position + 1}", flavor)
    tab.type("Width of stripe {position + 1}", parts.with_noun("part", "parts"))
  }

  wait(250ms)
}

fn listed(tab: BrowserTab) -> Text {
  var rows = List<Text>()
  for k in 1..=tab.count(css(".order li")) {
    rows.push(tab.value("Flavor of stripe {k}") + " " + tab.value("Width of stripe {k}"))
  }

  rows.join(", ")
}

// Each row of the tables in this part of the page.
fn rows_in(tab: BrowserTab, part: Str) -> List<Text> {
  width = tab.count(css("{part} th")) / tab.count(css("{part} table"))
  tab.texts(css("{part} td")).chunks(width).map(cells => cells.join(" | "))
}

fn good_length(tab: BrowserTab) -> Text { tab.texts(css(".verdict > p")).join("") }

test "a finished ribbon is judged against each order that she gives it" {
  set_time_limit(480s)
  tab = open()
  pack(tab, "Tricolore")
  order(tab, [("Spinach", 1), ("Egg", 2), ("Tomato", 2), ("Egg", 2), ("Spinach", 1)])
  press_to_the_end(tab)
  expected: List<Text> = [
    "Egg | 1,220 | 1,685 | 179",
    "Tomato | 572 | 875 | 89",
    "Spinach | 576 | 704 | 1,412",
  ]
  expect good_length(tab) == "The good length is strokes 31 to 67."
  expect rows_in(tab, ".verdict") == expected
  redraw(tab)
  expect hue_at(tab, 237.8, 17.9) == :chalk and hue_at(tab, 169.4, 118.1) == :chalk

  for k in 1..=5 { tab.type("Width of stripe {k}", "1 part") }
  redraw(tab)
  expect hue_at(tab, 237.8, 17.9) == :tomato and hue_at(tab, 169.4, 118.1) == :tomato
  expect good_length(tab) == "There's no good length."
  expect rows_in(tab, ".verdict")[0] == "Egg | 0 | 2,905 | 179"

  for _ in 0..3 { tab.press("ctrl+z") }
  wait(250ms)
  expect listed(tab) == "spinach 1, egg 2, tomato 2, egg 2, spinach 1"
  expect rows_in(tab, ".verdict") == expected

  tab.click("Clear the order")
  wait(250ms)
  expect listed(tab) == "" and good_length(tab) == "" and tab.is_visible("Push again")
}

test "the form keeps an order to two to seven stripes whose neighbors differ" {
  set_time_limit(480s)
  tab = open()
  order(tab, [("Spinach", 1), ("Egg", 1)])
  expect tab.is_disabled("Remove stripe 1")
  for _ in 0..5 { tab.click("Add a stripe") }
  expect tab.is_disabled("Add a stripe") and tab.is_focused("Flavor of stripe 7")

  tab.click("Remove stripe 3")
  wait(250ms)
  expect tab.texts(css(".order [role=alert]"))
    == ["Stripes 2 and 3 must differ. Until they do, the last order stands."]

  // That list was never an order, so Undo takes back the seventh stripe.
  tab.click("Undo")
  wait(250ms)
  expect listed(tab) == "spinach 1, egg 1, tomato 1, egg 1, tomato 1, egg 1"
  expect tab.count(css(".order [role=alert]")) == 0
}

test "an order can be given by the keys alone, and a width's digit doesn't choose a tool" {
  set_time_limit(480s)
  tab = open()
  tab.press_in("Stripes", "enter")
  for key in ["tab", "enter", "b", "tab", "3"] { tab.press(key) }
  wait(250ms)
  expect listed(tab) == "beet 3, egg 1" and tab.attribute("Trace", "aria-pressed") == "true"
}
