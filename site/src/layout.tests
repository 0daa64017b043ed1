// What fits where, in windows of every size and on paper.
import json
import random
import test_tabs { BoundingBox, BrowserTab, css, wait }
import ./helpers
import ./page_helpers {
  amounts, cells, click, drag, give_order, give_weight, hue_at, open, pack, pixel_of, point_at,
  redraw, reload, rows_in, status, touch, weight_field, weight_refusal, work_out,
}
import ./recipes { Recipe }
import ./setup { Setup }

with test_tabs

fn box(tab: BrowserTab, selector: Str) -> BoundingBox { tab.bounding_box(css(selector)) }

// The last digit of a layout's figures may be off.
fn is_inside(inner: BoundingBox, outer: BoundingBox) -> Bool {
  inner.x > outer.x - 1.0
    and inner.y > outer.y - 1.0
    and inner.x + inner.width < outer.x + outer.width + 1.0
    and inner.y + inner.height < outer.y + outer.height + 1.0
}

fn window(width: Int, height: Int) -> BoundingBox {
  BoundingBox { x: 0, y: 0, width: F64(width), height: F64(height) }
}

// ## The table and the panel

test "in a small window she can pack, undo, order, read the sheet, push and trace" {
  set_time_limit(480s)
  (width, height) = each((640, 280), (568, 260), (667, 331), (455, 217), (320, 480))
  tab = open()
  tab.resize(width, height)
  expect box(tab, "canvas").height >= 200.0
  pack(tab, "Tricolore")
  plain = amounts(tab)
  tab.click("Beet")
  drag(tab, (20, 10), (60, 10))
  expect amounts(tab).size == plain.size + 1
  click(tab, "Undo")
  expect amounts(tab) == plain

  tab.scroll_by(css("canvas"), 0, 9999)
  tab.click("Stripes")
  panel = box(tab, "#stripes")
  expect panel.height >= 200.0 and is_inside(panel, window(width, height))
  tab.click("Start an order")
  work_out(tab)
  tab.scroll_by(css("#stripes"), 0, 9999)
  last_layer = box(tab, ".courses > :last-child tbody tr:last-child")
  expect is_inside(last_layer, window(width, height))
    and is_inside(last_layer, box(tab, "#stripes"))

  tab.click("Trace")
  tab.click("Push")
  wait(3s)
  touch(tab, 131, 37)
  expect status(tab).starts_with("This medium egg dough") and status(tab).contains("left at stroke")
}

// The width and the height, to the nearest pixel.
fn size_of(tab: BrowserTab, selector: Str) -> (Int, Int) {
  found = box(tab, selector)
  (found.width.round().to_int_clamped(), found.height.round().to_int_clamped())
}

// A window, its table while the panel is closed and while it's open, and its panel.
data Sizes { window: (Int, Int), closed: (Int, Int), open: (Int, Int), panel: (Int, Int) }

const sizes_by_window: List<Sizes> = [
  Sizes { window: (1600, 900), closed: (1600, 782), open: (1200, 782), panel: (400, 782) },
  Sizes { window: (1280, 820), closed: (1280, 685), open: (880, 685), panel: (400, 685) },
  Sizes { window: (768, 1024), closed: (768, 837), open: (768, 448), panel: (768, 389) },
  Sizes { window: (390, 800), closed: (390, 561), open: (390, 257), panel: (390, 304) },
  Sizes { window: (844, 390), closed: (844, 203), open: (444, 203), panel: (400, 203) },
  Sizes { window: (640, 280), closed: (392, 280), open: (304, 280), panel: (336, 224) },
  Sizes { window: (455, 217), closed: (455, 200), open: (455, 200), panel: (455, 200) },
  Sizes { window: (320, 480), closed: (320, 241), open: (320, 200), panel: (320, 200) },
]

test "each layout gives the table and the panel their sizes" {
  set_time_limit(480s)
  tab = open()
  pack(tab, "Tricolore")
  tab.click("Pack")
  for sizes in sizes_by_window {
    tab.resize(sizes.window.0, sizes.window.1)
    expect size_of(tab, "canvas") == sizes.closed
    tab.click("Stripes")
    expect size_of(tab, "canvas") == sizes.open and size_of(tab, "#stripes") == sizes.panel
    tab.click("Stripes")
  }
}

// What's wrong with the page in this window, if it's only moved by the wheel.
fn faults_in(tab: BrowserTab, whole: BoundingBox, is_open: Bool) -> List<Text> {
  var faults = List<Text>()
  wanted = css(if is_open { "#stripes" } else { "canvas" })
  if not tab.is_visible(wanted) or tab.bounding_box(wanted).height < 200.0 { return ["no room"] }

  tab.scroll_by(css("canvas"), 0, -9999)
  (table, button, roomy) = (box(tab, "canvas"), box(tab, ".opens-panel"), tab.bounding_box(wanted))
  if roomy.width < 300.0 or roomy.x + roomy.width > whole.width { faults.push("no width") }
  if not (is_inside(table, whole) and is_inside(button, table)) { faults.push("the table is cut") }

  controls = tab.bounding_boxes(css("footer :is(button, select)"))
  words = tab.bounding_boxes(css("h1, .caption, #keys, .words > *, .accounts :is(span, small)"))
  for control in controls + [button] + (if is_open { [roomy] } else { [] }) {
    if words.any(it => it.overlaps(control)) { faults.push("words lie across a control") }
  }

  tab.scroll_by(css("canvas"), 0, 9999)
  footer = box(tab, "footer")
  reach = BoundingBox { ..footer, x: 0, width: whole.width, height: whole.height - footer.y }
  parts = css("footer :is(button, select, [role=status], .accounts li)")
  at_left = tab.bounding_boxes(parts)

  // In a narrow window, the tool's options scroll sideways.
  if not at_left.all(part => is_inside(part, reach)) {
    tab.scroll_by(css(".options"), 9999, 0)
    for k, part in tab.bounding_boxes(parts) {
      if not is_inside(part, reach) and not is_inside(at_left[k], reach) {
        faults.push("something is out of reach")
      }
    }

    tab.scroll_by(css(".options"), -9999, 0)
  }

  faults
}

// Things are tightest on either side of a size at which the styles change.
const edges: List<(Int, Int)> = [
  (320, 210), (320, 438), (320, 526), (320, 527), (440, 439), (549, 210), (550, 210), (550, 438),
  (640, 480), (700, 438), (701, 386), (701, 387), (1060, 210), (1061, 210), (1280, 335),
]

test "any window has room for the table and the panel, with all in reach and no words in the way" {
  set_time_limit(480s)
  tab = open(has_touch_screen: each(false, true))

  // Pack has the most options, and the keys' hint shows while they have the table.
  pack(tab, "Tagliatelle")
  tab.click("Pack")
  var rng = random.new(1), sizes = edges, faults = List<Text>()
  for _ in 0..10 { sizes.push((320 + rng.below(600), 210 + rng.below(350))) }
  for is_open in [false, true] {
    tab.resize(1280, 820)
    if is_open { give_order(tab, []) }
    tab.press_in(css("canvas"), "right")
    for (width, height) in sizes {
      tab.resize(width, height)
      wait(250ms)
      for fault in faults_in(tab, window(width, height), is_open) {
        faults.push("{fault} at {width} by {height}{if is_open { ", open" } else { "" }}")
      }
    }
  }

  expect faults.join("; ") == ""
}

// ## The footer

test "each footer is as high as style.css reckons, from its widest window to its narrowest" {
  set_time_limit(480s)
  tab = open()
  tab.click("Pack")
  footers = [(1920, 1501, 118), (1500, 1061, 135), (1060, 701, 187), (700, 320, 239)]
  for (widest, narrowest, height) in footers {
    for width in [widest, narrowest] {
      tab.resize(width, 820)
      expect size_of(tab, "footer") == (width, height)
    }
  }
}

test "on a phone the press points down, the controls fit, and a touch still finds its piece" {
  set_time_limit(480s)
  tab = open()
  tab.resize(390, 800)
  tab.click("Stop")
  redraw(tab)
  expect pixel_of(tab, 120, 8).1 > pixel_of(tab, 0, 8).1 + 150.0
  expect hue_at(tab, 120, 8) == :bronze and hue_at(tab, 160, 73) == :tomato
  touch(tab, 160, 73)
  expect status(tab).starts_with("This medium tomato dough began")

  table_height = tab.bounding_box(css("canvas")).height
  for tool in ["Pack", "Metal", "Dye"] {
    tab.click(tool)
    last_option = tab.bounding_box(css(".options > :last-child"))
    expect last_option.x + last_option.width <= 390.0
    expect tab.bounding_box(css("canvas")).height == table_height
  }
}

// How far the words under the table run over it, or over the controls.
fn spill(tab: BrowserTab) -> F64 {
  (above, words) = (tab.bounding_box(css("canvas")), tab.bounding_box(css(".words")))
  below = tab.bounding_box(css(".controls"))
  max(above.y + above.height - words.y, words.y + words.height - below.y)
}

test "on a tablet, the words keep off the table and the controls" {
  set_time_limit(480s)
  tab = open()
  tab.resize(768, 1024)
  tab.click("Dye")
  expect spill(tab) <= 0.0
}

// Things are tightest just above a width at which the styles change.
const widths = [320, 390, 701, 844, 961, 1061, 1181, 1280, 1381, 1501]

test "at any width, the longest words fit, and choosing a tool doesn't resize the table" {
  set_time_limit(480s)
  tab = open()
  tab.click("Squid ink")
  drag(tab, (20, 10), (60, 10))
  tab.click("Trace")
  touch(tab, 40.5, 10.5)
  expect tab.count(css(".accounts li")) == 6 and status(tab).size > 75

  var heights = Map<Int, F64>(), faults = List<Text>()
  for tool in ["Dye", "Pack", "Metal", "Trace"] {
    tab.click(tool)
    for width in widths {
      tab.resize(width, 820)
      wait(250ms)
      point_at(tab, 40.5, 10.5)
      wait(250ms)
      height = tab.bounding_box(css("canvas")).height
      if spill(tab) > 0.0 { faults.push("{tool} spills at {width}") }
      if heights.get_or_insert(width, height) != height { faults.push("{tool} resizes at {width}") }
    }
  }

  expect faults.join(", ") == ""
}

// ## In the panel

test "a refusal is in sight on a phone, and doesn't move the button below it" {
  set_time_limit(480s)
  tab = open()
  (width, height) = each((320, 640), (700, 1000), (1280, 820))
  tab.resize(width, height)
  give_order(tab, [])
  for standing in ["", "20000"] {
    give_weight(tab, standing)
    before = tab.bounding_box(css(".weight")).height
    give_weight(tab, "499")
    expect weight_refusal(tab) != "" and tab.bounding_box(css(".weight")).height == before
    (note, panel) = (tab.bounding_box(css("#weight-note")), tab.bounding_box(css("#stripes")))
    expect panel.y <= note.y and note.y + note.height <= panel.y + panel.height
  }
}

test "the widest figures fit a phone, each on one line" {
  set_time_limit(480s)
  tab = open()
  pack(tab, "Tricolore")
  tab.resize(320, 640)
  give_order(tab, [("Squid ink", 9), ("Egg", 1), ("Squid ink", 9)])
  work_out(tab)
  heights = tab.bounding_boxes(css("td")).map(cell => cell.height)
  give_weight(tab, "20000")
  ink = cells(rows_in(tab, ".promise")[1])
  expect ink[0] == "Squid ink" and ink[1].size == 8 and ink[4].size == 8
  expect tab.bounding_boxes(css("td")).map(cell => cell.height) == heights
  expect not tab.overflows_horizontally(css(".promise .figures"))
  expect tab.bounding_boxes(css("td")).all(cell => cell.x + cell.width <= 312.0)
}

// One of the two longest sheets: that with the most layers, or that with every flavor.
fn open_long_sheet(has_most_layers: Bool) -> BrowserTab {
  tab = open()
  die = helpers.comb(if has_most_layers { 4 } else { 2 })
  tab.store(:local, "setup", json.encode(Setup { ..Recipe.blank.setup(), die }))
  reload(tab)
  tab.resize(320, 640)
  flavors = ["Squid ink", "Saffron", "Spinach", "Tomato", "Beet", "Egg", "Squid ink"]
  give_order(tab, flavors[..if has_most_layers { 4 } else { 7 }].map(flavor => (flavor, 1)))
  work_out(tab)
  tab
}

test "the longest sheets fit a phone with all their figures, and print alone on one page" {
  set_time_limit(480s)
  (has_most_layers, layers, flavors) = each((true, 16, 4), (false, 14, 6))
  tab = open_long_sheet(has_most_layers)
  tab.type(weight_field, each("", "20000"))
  tab.press("enter")
  for (width, height) in [(320, 640), (844, 390)] {
    tab.resize(width, height)
    (panel, table) = (tab.bounding_box(css("#stripes")), tab.bounding_box(css("canvas")))
    expect panel.x + panel.width <= F64(width) and panel.height > 150.0 and table.height > 150.0
    expect not panel.overlaps(table) and not tab.overflows_horizontally(css("#stripes"))
    expect tab.bounding_boxes(css("td")).all(cell => cell.x + cell.width <= F64(width) - 8.0)
    expect rows_in(tab, ".verdict").size == flavors
  }

  // Both A4 and Letter have this much room, within margins of 15 mm.
  tab.resize(680, 940)
  tab.set_printing(true)
  for other in ["canvas", "h1", "footer", ".order", ".verdict", "button"] {
    expect not tab.is_visible(css(other))
  }

  expect rows_in(tab, ".courses").size == 6 * layers and rows_in(tab, ".promise").size == flavors
  page = tab.bounding_box(css("html"))
  expect page.height <= 940.0
  expect tab.bounding_boxes(css(".loading-sheet td"))
    .all(cell => cell.x + cell.width <= 680.0 and cell.y + cell.height <= page.height)
}
