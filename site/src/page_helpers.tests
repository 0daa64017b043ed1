// What the tests of the page share: the things that she does in a tab, and what she sees there.
import shading { vec2 }
import test_tabs { BrowserTab, css, open_blank_tab, wait }
import ./stage { Stage }

// ## The tab

pub fn open(has_touch_screen: Bool = false) -> BrowserTab {
  tab = open_blank_tab()
  if has_touch_screen { tab.add_touch_screen() }
  tab.add_gpu()
  tab.resize(1280, 820)
  tab.set_frame_rate(4)
  tab.set_gpu_drawing(false)
  tab.visit("/")
  tab
}

pub fn reload(tab: BrowserTab) {
  tab.reload()
  wait(500ms)
}

// The page acts on a click at its next frame.
pub fn click(tab: BrowserTab, button: Str) {
  tab.click(button)
  wait(250ms)
}

// ## The picture

// Drawing is slow without a real GPU, so it's only turned on for a moment, before a look.
pub fn redraw(tab: BrowserTab) {
  tab.set_gpu_drawing(true)
  wait(500ms)
  tab.set_gpu_drawing(false)
}

// The pixel of the canvas that shows this place on the table.
pub fn pixel_of(tab: BrowserTab, x: F32, y: F32) -> (F64, F64) {
  canvas = tab.bounding_box(css("canvas"))
  view = Stage.fit(vec2(F32(canvas.width), F32(canvas.height)))
  at = view.to_window(vec2(x, y))
  (F64(at.x) * canvas.width, F64(at.y) * canvas.height)
}

pub table Hue | r: Int | g: Int | b: Int {
  egg         | 246    | 223    | 164
  saffron     | 244    | 171    | 42
  tomato      | 217    | 72     | 43
  beet        | 163    | 36     | 95
  spinach     | 92     | 148    | 64
  ink         | 43     | 42     | 56
  wood        | 98     | 66     | 40
  bronze      | 165    | 115    | 58
  steel       | 200    | 208    | 212
  chalk       | 255    | 255    | 255
  enamel      | 40     | 88     | 94
}

pub fn color_at(tab: BrowserTab, x: F32, y: F32) -> test_tabs.TestColor {
  (left, top) = pixel_of(tab, x, y)
  tab.color_at(css("canvas"), left, top)
}

// Whichever of those hues the picture is most like at this place.
pub fn hue_at(tab: BrowserTab, x: F32, y: F32) -> Hue {
  seen = color_at(tab, x, y)
  nearest =
    Hue.all.min_by(hue => (hue.r - seen.r).abs() + (hue.g - seen.g).abs() + (hue.b - seen.b).abs())
  nearest else panic("there are hues")
}

// ## Working the press

// Starts a recipe, and stops the plunger before it has moved.
pub fn pack(tab: BrowserTab, recipe: Str) {
  tab.click("Recipes")
  tab.click(recipe)
  tab.click("Repack")
  wait(2s)
}

pub fn press_to_the_end(tab: BrowserTab) {
  tab.click("Hurry")
  tab.click("Push")
  wait(15s)
  tab.click("Hurry")
}

pub fn point_at(tab: BrowserTab, x: F32, y: F32) {
  (left, top) = pixel_of(tab, x, y)
  tab.point_at(css("canvas"), left, top)
}

pub fn drag(tab: BrowserTab, from: (F32, F32), to: (F32, F32)) {
  point_at(tab, from.0, from.1)
  tab.pointer_down()
  point_at(tab, to.0, to.1)
  tab.pointer_up()
  wait(250ms)
}

pub fn touch(tab: BrowserTab, x: F32, y: F32) { drag(tab, (x, y), (x, y)) }

pub fn lay_stencil(tab: BrowserTab, stencil: Str) {
  tab.click("Stencils")
  click(tab, stencil)
}

// Returns how much of each flavor the drawing has.
pub fn draw_line_of_ink(tab: BrowserTab) -> List<Text> {
  pack(tab, "Plain dough")
  tab.click("Squid ink")
  drag(tab, (20, 10), (60, 10))
  expect amounts(tab).size == 2
  amounts(tab)
}

// ## The words under the table

pub fn status(tab: BrowserTab) -> Text { tab.texts(css("[role=status]")).join("") }

// Each flavor, and how much of it was packed.
pub fn amounts(tab: BrowserTab) -> List<Text> {
  tab.texts(css(".accounts li span")).map(flavor => {
    bar = css("[aria-label='{flavor} that has come out']")
    packed = tab.attribute(bar, "max") else panic("each bar has a length")
    "{flavor} {packed}"
  })
}

// ## The Stripes panel

pub const flag: List<(Str, Int)> = [("Spinach", 1), ("Egg", 1), ("Tomato", 1)]

// Opens the panel, and lists these stripes.
pub fn give_order(tab: BrowserTab, list: [(Str, Int)]) {
  tab.click("Stripes")
  tab.click("Start an order")
  for position, (flavor, parts) in list {
    if position >= 2 { tab.click("Add a stripe") }
    tab.type("Flavor of stripe {position + 1}", flavor)
    tab.type("Width of stripe {position + 1}", parts.with_noun("part", "parts"))
  }

  wait(250ms)
}

pub fn work_out(tab: BrowserTab) {
  tab.click("Work it out")
  wait(750ms)
}

// A tab in which the flag has been worked out for Tricolore's die.
pub fn open_flag_sheet() -> BrowserTab {
  tab = open()
  pack(tab, "Tricolore")
  give_order(tab, flag)
  work_out(tab)
  tab
}

pub const weight_field = "Batch weight"

pub fn give_weight(tab: BrowserTab, entry: Str) {
  tab.type(weight_field, entry)
  tab.press("enter")
  wait(250ms)
}

// The order, as its form lists it.
pub fn listed(tab: BrowserTab) -> Text {
  var rows = List<Text>()
  for k in 1..=tab.count(css(".order li")) {
    rows.push(tab.value("Flavor of stripe {k}") + " " + tab.value("Width of stripe {k}"))
  }

  rows.join(", ")
}

pub fn weight_refusal(tab: BrowserTab) -> Text { tab.texts(css(".weight [role=alert]")).join("") }

pub fn work(tab: BrowserTab) -> Text { tab.texts(css(".work")).join("") }

pub fn good_length(tab: BrowserTab) -> Text { tab.texts(css(".verdict > p")).join("") }

pub fn sheet_text(tab: BrowserTab) -> Text { tab.texts(css(".loading-sheet")).join("") }

// Each row of the tables in this part of the page.
pub fn rows_in(tab: BrowserTab, part: Str) -> List<Text> {
  width = tab.count(css("{part} th")) / tab.count(css("{part} table"))
  tab.texts(css("{part} td")).chunks(width).map(cells => cells.join(" | "))
}

pub fn cells(row: Str) -> List<Text> { row.split_text(" | ").list().map(it => Text(it)) }

pub fn layer_amounts(tab: BrowserTab) -> List<Text> {
  rows_in(tab, ".courses").map(row => cells(row)[2])
}
