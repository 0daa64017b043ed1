import random
import test_tabs { BoundingBox, BrowserTab, css, wait }
import ./page_helpers { amounts, click, drag, open, order, pack, status, touch, work_out }

with test_tabs

fn box(tab: BrowserTab, selector: Str) -> BoundingBox { tab.bounding_box(css(selector)) }

// The last digit of a layout's figures may be off.
fn is_inside(inner: BoundingBox, outer: BoundingBox) -> Bool {
  inner.x > outer.x - 1.0
    and inner.y > outer.y - 1.0
    and inner.x + inner.width < outer.x + outer.width + 1.0
    and inner.y + inner.height < outer.y + outer.height + 1.0
}

fn window(width: Int, height: Int) -> BoundingBox {
  BoundingBox { x: 0, y: 0, width: F64(width), height: F64(height) }
}

test "in a small window she can pack, undo, order, read the sheet, push and trace" {
  set_time_limit(480s)
  (width, height) = each((640, 280), (568, 260), (667, 331), (455, 217), (320, 480))
  tab = open()
  tab.resize(width, height)
  expect box(tab, "canvas").height >= 200.0
  pack(tab, "Tricolore")
  plain = amounts(tab)
  tab.click("Beet")
  drag(tab, (20, 10), (60, 10))
  expect amounts(tab).size == plain.size + 1
  click(tab, "Undo")
  expect amounts(tab) == plain

  tab.scroll_by(css("canvas"), 0, 9999)
  tab.click("Stripes")
  panel = box(tab, "#stripes")
  expect panel.height >= 200.0 and is_inside(panel, window(width, height))
  tab.click("Start an order")
  work_out(tab)
  tab.scroll_by(css("#stripes"), 0, 9999)
  last_layer = box(tab, ".courses > :last-child tbody tr:last-child")
  expect is_inside(last_layer, window(width, height))
    and is_inside(last_layer, box(tab, "#stripes"))

  tab.click("Trace")
  tab.click("Push")
  wait(3s)
  touch(tab, 131, 37)
  expect status(tab).starts_with("This medium egg dough") and status(tab).contains("left at stroke")
}

// What's wrong with the page in this window, if it's only moved by the wheel.
fn faults_in(tab: BrowserTab, whole: BoundingBox, is_open: Bool) -> List<Text> {
  var faults = List<Text>()
  wanted = css(if is_open { "#stripes" } else { "canvas" })
  if not tab.is_visible(wanted) or tab.bounding_box(wanted).height < 200.0 { return ["no room"] }

  tab.scroll_by(css("canvas"), 0, -9999)
  (table, button, roomy) = (box(tab, "canvas"), box(tab, ".opens-panel"), tab.bounding_box(wanted))
  if roomy.width < 300.0 or roomy.x + roomy.width > whole.width { faults.push("no width") }
  if not (is_inside(table, whole) and is_inside(button, table)) { faults.push("the table is cut") }

  controls = tab.bounding_boxes(css("footer :is(button, select)"))
  words = tab.bounding_boxes(css("h1, .caption, #keys, .words > *, .accounts :is(span, small)"))
  for control in controls + [button] + (if is_open { [roomy] } else { [] }) {
    if words.any(it => it.overlaps(control)) { faults.push("words lie across a control") }
  }

  tab.scroll_by(css("canvas"), 0, 9999)
  footer = box(tab, "footer")
  reach = BoundingBox { ..footer, x: 0, width: whole.width, height: whole.height - footer.y }
  parts = css("footer :is(button, select, [role=status], .accounts li)")
  at_left = tab.bounding_boxes(parts)

  // In a narrow window, the tool's options scroll sideways.
  if not at_left.all(part => is_inside(part, reach)) {
    tab.scroll_by(css(".options"), 9999, 0)
    for k, part in tab.bounding_boxes(parts) {
      if not is_inside(part, reach) and not is_inside(at_left[k], reach) {
        faults.push("something is out of reach")
      }
    }

    tab.scroll_by(css(".options"), -9999, 0)
  }

  faults
}

// Things are tightest on either side of a size at which the styles change.
const edges: List<(Int, Int)> = [
  (320, 210), (320, 438), (320, 526), (320, 527), (440, 439), (549, 210), (550, 210), (550, 438),
  (640, 480), (700, 438), (701, 386), (701, 387), (1060, 210), (1061, 210), (1280, 335),
]

test "any window has room for the table and the panel, with all in reach and no words in the way" {
  set_time_limit(480s)
  tab = open(has_touch_screen: each(false, true))

  // Pack has the most options, and the keys' hint shows while they have the table.
  pack(tab, "Tagliatelle")
  tab.click("Pack")
  var rng = random.new(1), sizes = edges, faults = List<Text>()
  for _ in 0..10 { sizes.push((320 + rng.below(600), 210 + rng.below(350))) }
  for is_open in [false, true] {
    tab.resize(1280, 820)
    if is_open { order(tab, []) }
    tab.press_in(css("canvas"), "right")
    for (width, height) in sizes {
      tab.resize(width, height)
      wait(250ms)
      for fault in faults_in(tab, window(width, height), is_open) {
        faults.push("{fault} at {width} by {height}{if is_open { ", open" } else { "" }}")
      }
    }
  }

  expect faults.join("; ") == ""
}
