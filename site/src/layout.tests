import test_tabs { BoundingBox, BrowserTab, css, wait }
import ./app { amounts, drag, open, pack, status, touch }
import ./panel { order, work_out }

with test_tabs

fn box(tab: BrowserTab, selector: Str) -> BoundingBox { tab.bounding_box(css(selector)) }

// The last digit of a layout's figures may be off.
fn is_inside(inner: BoundingBox, outer: BoundingBox) -> Bool {
  inner.x > outer.x - 1.0
    and inner.y > outer.y - 1.0
    and inner.x + inner.width < outer.x + outer.width + 1.0
    and inner.y + inner.height < outer.y + outer.height + 1.0
}

fn window(width: Int, height: Int) -> BoundingBox {
  BoundingBox { x: 0, y: 0, width: F64(width), height: F64(height) }
}

test "in a small window she can pack, undo, order, read the sheet, push and trace" {
  set_time_limit(480s)
  (width, height) = each((640, 280), (568, 260), (667, 331), (455, 217), (320, 480))
  tab = open()
  tab.resize(width, height)
  expect box(tab, "canvas").height >= 200.0
  pack(tab, "Tricolore")
  plain = amounts(tab)
  tab.click("Beet")
  drag(tab, (20, 10), (60, 10))
  expect amounts(tab).size == plain.size + 1
  tab.click("Undo")
  wait(250ms)
  expect amounts(tab) == plain

  order(tab, [])
  work_out(tab)
  panel = box(tab, "#stripes")
  expect panel.height >= 200.0
  tab.scroll_by(css("#stripes"), 0, 9999)
  last_layer = box(tab, ".courses > :last-child tbody tr:last-child")
  expect is_inside(last_layer, window(width, height))
    and is_inside(last_layer, box(tab, "#stripes"))

  tab.click("Trace")
  tab.click("Push")
  wait(3s)
  touch(tab, 131, 37)
  expect status(tab).starts_with("This medium egg dough") and status(tab).contains("left at stroke")
}
