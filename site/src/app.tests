import shading { Vec2, vec2 }
import test_tabs { BrowserTab, css, open_blank_tab, wait }
import ./stage { Stage }

with test_tabs

fn open() -> BrowserTab {
  tab = open_blank_tab()
  tab.add_gpu()
  tab.resize(900, 640)
  tab.set_frame_rate(4)
  tab.set_gpu_drawing(false)
  tab.visit("/")
  tab
}

// Drawing is slow without a real GPU, so it's only turned on for a moment, before a look.
fn redraw(tab: BrowserTab) {
  tab.set_gpu_drawing(true)
  wait(500ms)
  tab.set_gpu_drawing(false)
}

// The pixel of the canvas that shows this place on the table.
fn pixel_of(tab: BrowserTab, x: F32, y: F32) -> (F64, F64) {
  canvas = tab.bounding_box(css("canvas"))
  view = Stage.fit(vec2(F32(canvas.width), F32(canvas.height)))
  at = (vec2(x, y) - view.camera.top_left) / view.pixel
  (F64(at.x), F64(at.y))
}

table Hue | r: Int | g: Int | b: Int {
  egg     | 246    | 223    | 164
  saffron | 244    | 171    | 42
  tomato  | 217    | 72     | 43
  beet    | 163    | 36     | 95
  spinach | 92     | 148    | 64
  ink     | 43     | 42     | 56
  wood    | 98     | 66     | 40
  bronze  | 195    | 145    | 78
  steel   | 169    | 176    | 180
  enamel  | 40     | 88     | 94
}

// Whichever of those the picture is most like at this place.
fn hue_at(tab: BrowserTab, x: F32, y: F32) -> Hue {
  (left, top) = pixel_of(tab, x, y)
  seen = tab.color_at(css("canvas"), left, top)
  nearest =
    Hue.all.min_by(hue => (hue.r - seen.r).abs() + (hue.g - seen.g).abs() + (hue.b - seen.b).abs())
  nearest else panic("there are hues")
}

test "the press stands on the table, and its plunger bends the slabs of dough" {
  set_time_limit(120s)
  tab = open()
  redraw(tab)
  expect hue_at(tab, 250, 0) == :wood
  expect hue_at(tab, 45, -3) == :enamel
  expect hue_at(tab, 120, 8) == :bronze
  expect hue_at(tab, 23, 32) == :spinach and hue_at(tab, 23, 8) == :spinach

  wait(13s)
  redraw(tab)
  expect hue_at(tab, 26, 20) == :steel
  expect hue_at(tab, 61, 32) == :spinach and hue_at(tab, 61, 10) != :spinach
}

test "the ribbon comes out of the nozzle in the colors that were packed, and winds down the table" {
  set_time_limit(120s)
  tab = open()
  redraw(tab)
  expect hue_at(tab, 162, 80) == :wood

  wait(33s)
  redraw(tab)
  expect hue_at(tab, 134, 32) == :saffron
  expect hue_at(tab, 160, 70) == :spinach
  expect hue_at(tab, 186, 80) == :wood
}
