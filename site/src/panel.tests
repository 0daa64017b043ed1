import test_tabs { BrowserTab, css, wait }
import ./helpers
import ./page_helpers {
  amounts, cells, click, drag, give_order, give_weight, good_length, hue_at, listed, open, pack,
  press_to_the_end, redraw, rows_in, sheet_text, work, work_out,
}
import ./recipes { Recipe }
import ./sheet { Sheet }

with test_tabs

test "the example in README.md comes out as it says" {
  set_time_limit(480s)
  tab = open()
  for button in ["Recipes", "Tricolore", "Stripes", "Start an order"] { tab.click(button) }
  expect listed(tab) == "spinach 1, egg 1"
  for _ in 0..3 { tab.click("Add a stripe") }
  tab.type("Flavor of stripe 5", "Spinach")
  expect listed(tab) == "spinach 1, egg 1, tomato 1, egg 1, spinach 1"
  give_weight(tab, "1000")
  work_out(tab)

  expect sheet_text(tab).contains("a good length of 78 strokes: strokes 11 to 88.")
  promised: List<Text> = [
    "Egg | 284 g | 56 g | 46 g | 386 g",
    "Tomato | 121 g | 20 g | 28 g | 169 g",
    "Spinach | 278 g | 11 g | 156 g | 445 g",
  ]
  expect rows_in(tab, ".promise") == promised
  courses = tab.texts(css(".courses h3"))
  expect courses.size == 6 and courses[2] == "Course 3: columns 34 to 90"
  expect rows_in(tab, ".courses")[10..15] == [
    "Spinach | 1 to 17 | 133 g",
    "Egg | 18 to 28 | 86 g",
    "Tomato | 29 to 36 | 62 g",
    "Egg | 37 to 46 | 78 g",
    "Spinach | 47 to 64 | 140 g",
  ]

  tab.click("Push")
  wait(41s)
  expect tab.is_visible("Push again") and good_length(tab) == "The good length is strokes 11 to 88."
  expect rows_in(tab, ".verdict") == promised.map(row => cells(row)[..4].join(" | "))
}

test "a finished ribbon is judged against each order that she gives it" {
  set_time_limit(480s)
  tab = open()
  pack(tab, "Tricolore")
  give_order(tab, [("Spinach", 1), ("Egg", 2), ("Tomato", 2), ("Egg", 2), ("Spinach", 1)])
  press_to_the_end(tab)
  expected: List<Text> = [
    "Egg | 1,220 | 1,685 | 179",
    "Tomato | 572 | 875 | 89",
    "Spinach | 576 | 704 | 1,412",
  ]
  expect good_length(tab) == "The good length is strokes 31 to 67."
  expect rows_in(tab, ".verdict") == expected
  redraw(tab)
  expect hue_at(tab, 237.8, 17.9) == :chalk and hue_at(tab, 169.4, 118.1) == :chalk

  for k in 1..=5 { tab.type("Width of stripe {k}", "1 part") }
  redraw(tab)
  expect hue_at(tab, 237.8, 17.9) == :tomato and hue_at(tab, 169.4, 118.1) == :tomato
  expect good_length(tab) == "There's no good length."
  expect rows_in(tab, ".verdict")[0] == "Egg | 0 | 2,905 | 179"

  for _ in 0..3 { tab.press("ctrl+z") }
  wait(250ms)
  expect listed(tab) == "spinach 1, egg 2, tomato 2, egg 2, spinach 1"
  expect rows_in(tab, ".verdict") == expected

  click(tab, "Clear the order")
  expect listed(tab) == "" and good_length(tab) == "" and tab.is_visible("Push again")
}

test "the form keeps an order to two to seven stripes whose neighbors differ" {
  set_time_limit(480s)
  tab = open()
  give_order(tab, [("Spinach", 1), ("Egg", 1)])
  expect tab.is_disabled("Remove stripe 1")
  for _ in 0..5 { tab.click("Add a stripe") }
  expect tab.is_disabled("Add a stripe") and tab.is_focused("Flavor of stripe 7")

  click(tab, "Remove stripe 3")
  expect tab.texts(css(".order [role=alert]"))
    == ["Stripes 2 and 3 must differ. Until they do, the last order stands."]

  // That list was never an order, so Undo takes back the seventh stripe.
  click(tab, "Undo")
  expect listed(tab) == "spinach 1, egg 1, tomato 1, egg 1, tomato 1, egg 1"
  expect tab.count(css(".order [role=alert]")) == 0

  tab.click("Remove stripe 3")
  tab.click("Clear the order")
  expect listed(tab) == "" and tab.is_focused("Start an order")
}

test "Undo goes back just 50 steps" {
  set_time_limit(480s)
  tab = open()
  give_order(tab, [])
  for change in 0..52 { tab.type("Width of stripe 1", "{2 + change % 8} parts") }
  wait(250ms)
  expect listed(tab) == "spinach 5, egg 1"

  for _ in 0..49 { tab.press("ctrl+z") }
  wait(250ms)
  expect listed(tab) == "spinach 4, egg 1"
  click(tab, "Undo")
  expect listed(tab) == "spinach 3, egg 1" and tab.is_disabled("Undo")
}

test "an order can be given by the keys alone, and a width's digit doesn't choose a tool" {
  set_time_limit(480s)
  tab = open()
  tab.press_in("Stripes", "enter")
  for key in ["tab", "enter", "b", "tab", "3"] { tab.press(key) }
  wait(250ms)
  expect listed(tab) == "beet 3, egg 1" and tab.attribute("Trace", "aria-pressed") == "true"
}

test "the page lists the sheet that's worked out, and pushing gives what it promised" {
  set_time_limit(480s)
  tab = open()
  pack(tab, "Tricolore")
  give_order(tab, [("Spinach", 1), ("Egg", 1), ("Tomato", 1), ("Egg", 1), ("Spinach", 1)])
  tab.click("Work it out")
  expect test_tabs.becomes_true(300ms, () => work(tab) == "Working it out…")
  wait(500ms)
  expect work(tab) == "The press is packed by the sheet below."

  five = helpers.striped([(:spinach, 1), (:egg, 1), (:tomato, 1), (:egg, 1), (:spinach, 1)])
  sheet = Sheet.work_out(five, Recipe.tricolore.setup().die)
  (courses, run) = (sheet.courses(), sheet.good_length)
  expect tab.texts(css(".loading-sheet > p:not(.muted)")) == [
    "For spinach 1, egg 1, tomato 1, egg 1, spinach 1, through 1 opening. "
      + "It takes 7,312 pieces of medium dough.",
    "Push to the end for a good length of {run.length()} strokes: strokes {run.first} to {run.last}.",
  ]
  expect tab.texts(css(".courses h3")) == List.filled_by(
    6,
    k => "Course {k + 1}: columns {courses[k].first_column} to {courses[k].last_column}",
  )
  expect rows_in(tab, ".courses") == courses
    .flat_map(course => course.layers)
    .map(it => "{it.flavor.label} | {it.first_row} to {it.last_row} | {it.pieces.with_commas()}")

  promised = rows_in(tab, ".promise").map(cells)
  expect promised.map(row => row[0] + " " + row[4].replace(",", "")) == amounts(tab)
  press_to_the_end(tab)
  expect good_length(tab) == "The good length is strokes {run.first} to {run.last}."
  expect rows_in(tab, ".verdict") == promised.map(row => row[..4].join(" | "))
}

test "a change abandons the work, and the keys can ask for it again and reach the sheet" {
  set_time_limit(480s)
  tab = open()
  give_order(tab, [("Spinach", 1), ("Egg", 1)])
  before = amounts(tab)
  tab.click("Work it out")
  expect test_tabs.becomes_true(300ms, () => work(tab) == "Working it out…")
  tab.type("Width of stripe 2", "4 parts")
  wait(1s)
  expect work(tab) == "This repacks the press for the order."
  expect amounts(tab) == before and sheet_text(tab) == ""

  tab.press_in("Work it out", "enter")
  wait(750ms)
  tab.press("tab")
  expect tab.is_focused(css(".verdict .figures"))
  tab.press("tab")
  expect sheet_text(tab).contains("For spinach 1, egg 4,") and tab.is_focused("Print")
}

test "a refusal says why, and leaves the packing and Undo as they were" {
  set_time_limit(480s)
  tab = open()
  pack(tab, "Tagliatelle")
  give_order(tab, [])
  for _ in 0..5 { tab.click("Add a stripe") }
  before = amounts(tab)
  work_out(tab)
  expect work(tab) == "A course would need 21 layers, and hands can pack 16. Nothing has changed."
  expect amounts(tab) == before

  tab.click("Metal")
  drag(tab, (124, 10), (124, 32))
  sealed = amounts(tab)
  work_out(tab)
  expect work(tab) == "No opening is clear. Nothing has changed."
  expect amounts(tab) == sealed and tab.count(css(".loading-sheet")) == 0
  click(tab, "Undo")
  expect sealed != before and amounts(tab) == before
}
