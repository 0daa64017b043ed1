import test_tabs { BrowserTab, css, wait }
import ./page_helpers {
  amounts, click, color_at, drag, draw_line_of_ink, good_length, hue_at, lay_stencil, open,
  open_flag_sheet, pack, point_at, press_to_the_end, redraw, reload, sheet_text, status, touch,
}

with test_tabs

test "the first screen has the press at work on the table, with a ribbon already coming out" {
  set_time_limit(480s)
  tab = open()
  redraw(tab)
  expect hue_at(tab, 250, 0) == :wood
  expect hue_at(tab, 45, -3) == :enamel
  expect hue_at(tab, 120, 8) == :bronze
  expect hue_at(tab, 31, 20) == :steel
  expect hue_at(tab, 47, 32) == :tomato and hue_at(tab, 69, 32) == :spinach
  expect hue_at(tab, 160, 73) == :tomato and hue_at(tab, 186, 80) == :wood
  expect status(tab).starts_with("Flat slabs go in.")
}

test "a recipe is packed, pressed to the end, and accounted for" {
  set_time_limit(480s)
  tab = open()
  pack(tab, "Tricolore")
  redraw(tab)
  expect hue_at(tab, 20, 6) == :spinach and hue_at(tab, 20, 32) == :tomato
  expect hue_at(tab, 134, 32) == :wood and hue_at(tab, 160, 73) == :wood
  expect tab.texts(css(".accounts b")) == ["0", "0"]

  // The tomato layer is 12 cells deep and 128 long.
  expect tab.texts(css(".flavor-tomato small")) == ["1536 in, 0 out"]

  press_to_the_end(tab)
  redraw(tab)
  expect hue_at(tab, 84, 20) == :steel

  // The card still shows the packing, though the barrel is empty.
  expect hue_at(tab, 20.5, 83 + 6.5) == :spinach and hue_at(tab, 20.5, 83 + 30.5) == :tomato
  expect tab.is_visible("The barrel as it was packed")
  expect hue_at(tab, 200, 61.3) == :tomato and hue_at(tab, 193.7, 62.5) == :egg
  expect hue_at(tab, 189.2, 63.4) == :spinach
  expect tab.texts(css(".accounts b")) == ["5,632", "5,632"]
  tomato =
    tab.texts(css(".flavor-tomato small"))[0].split(' ').list().filter_map(word => word.to_int())
  expect tomato.sum() == 1536 and tomato[1] > 1400
  expect tab.is_visible("Push again")
}

test "without a GPU the page says so" {
  tab = test_tabs.open_tab("/")
  expect tab.is_visible("This page needs WebGPU.")
}

test "the batch carries on after the browser takes its GPU away" {
  set_time_limit(480s)
  tab = open()
  pack(tab, "Tricolore")
  tab.lose_gpu()
  wait(10s)
  redraw(tab)
  expect hue_at(tab, 20, 6) == :spinach
}

// The middle of the cell that the status line names.
fn named_cell(tab: BrowserTab) -> (F32, F32) {
  numbers = status(tab).replace(",", "").split(' ').list().filter_map(word => word.to_int())
  (F32(numbers[0]) - 0.5, F32(numbers[1]) - 0.5)
}

test "touching the ribbon names its starting cell, and marks that in the barrel and on the card" {
  set_time_limit(480s)
  tab = open()
  tab.click("Stop")
  redraw(tab)
  expect hue_at(tab, 160, 73) == :tomato

  touch(tab, 160, 73)
  expect status(tab).starts_with("This medium tomato dough began in column ")
  (x, y) = named_cell(tab)

  // Chevrons has a slab of tomato from 75 to 80 and another from 110 to 115.
  expect 75 < x < 80 and 24 < y < 40
  redraw(tab)
  expect hue_at(tab, x, y) == :tomato and hue_at(tab, x, y + 1.3) == :chalk
  expect hue_at(tab, x, y + 83) == :tomato and hue_at(tab, x + 1.3, y + 83) == :chalk

  // The thread runs along the axis and out of the nozzle.
  expect any k in 0..40 { hue_at(tab, 100, 28 + F32(k) * 0.2) == :chalk }
  expect any k in 0..40 { hue_at(tab, 131, 28 + F32(k) * 0.2) == :chalk }
}

test "dough that's drawn in the barrel shows there and on the card, until it's undone" {
  set_time_limit(480s)
  tab = open()
  pack(tab, "Plain dough")
  tab.click("Squid ink")
  tab.type("Firmness", "Soft")
  drag(tab, (20, 10), (60, 10))
  redraw(tab)
  expect hue_at(tab, 40, 10) == :ink and hue_at(tab, 40, 54) == :ink and hue_at(tab, 40, 32) == :egg

  // The card has pale ripples on soft dough.
  expect hue_at(tab, 42.5, 83 + 9.1) == :ink and hue_at(tab, 42.5, 83 + 10.85) != :ink
  expect hue_at(tab, 63.2, 10) == :chalk
  expect status(tab) == "A recipe of your own."

  tab.click("Trace")
  touch(tab, 40.5, 10.5)
  expect status(tab)
    == "This soft squid ink dough began in column 41, row 11, and is still in the press."

  click(tab, "Undo")
  expect tab.texts(css(".accounts li span")) == ["Egg"]
}

test "a closed nozzle stops the plunger, until an opening is carved" {
  set_time_limit(480s)
  tab = open()
  tab.click("Metal")
  drag(tab, (124, 10), (124, 32))
  tab.click("Push")
  wait(4s)
  redraw(tab)
  expect status(tab) == "No opening is clear, so the plunger won't move."
  expect tab.texts(css(".accounts b")) == ["0", "0"]
  expect hue_at(tab, 124, 40) == :bronze and hue_at(tab, -4, 20) == :steel

  // The gauge's needle has swung down to the right, and the wheel is in its place.
  expect any k in 0..12 { hue_at(tab, 113, -18 + F32(k) * 0.3) == :ink }
  expect every k in 0..12 { hue_at(tab, 107, -18 + F32(k) * 0.3) != :ink }
  expect hue_at(tab, -21, 20) is :bronze | :saffron | :egg

  tab.click("Carve")
  drag(tab, (100, 8), (130, 8))
  tab.click("Push")
  wait(3s)
  redraw(tab)

  // In three and a half seconds, the plunger has begun its eighth stroke.
  expect tab.texts(css(".accounts b")) == ["512", "512"]
  expect hue_at(tab, 130, 8) != :wood and hue_at(tab, 130, 56) != :wood
  expect hue_at(tab, 132, 32) == :wood
}

test "dye on the ribbon shows on the card, and a stencil waits for a finished ribbon" {
  set_time_limit(480s)
  tab = open()
  pack(tab, "Plain dough")
  tab.click("Dye")
  tab.click("Spinach")
  expect tab.is_disabled("Stencils")

  press_to_the_end(tab)
  tab.click("Broad brush")
  touch(tab, 200, 61.3)
  (x, y) = named_cell(tab)
  point_at(tab, 290, -20)
  redraw(tab)
  expect hue_at(tab, 200, 61.3) == :spinach and hue_at(tab, x, y + 83) == :spinach
  expect hue_at(tab, 160, 73) == :egg

  lay_stencil(tab, "Bars")
  expect status(tab).starts_with("Bars, worked backward")
  expect tab.texts(css(".flavor-spinach small"))[0].starts_with("0 in, 2")
}

test "each stencil dyes its own share of plain dough, and one in egg is laid on spinach" {
  set_time_limit(480s)
  tab = open()
  pack(tab, "Plain dough")
  press_to_the_end(tab)
  tab.click("Dye")
  tab.click("Beet")
  for (stencil, beet) in [("Bars", 2880), ("Candy twist", 2802), ("Checks", 2836), ("Wave", 1688)] {
    lay_stencil(tab, stencil)
    expect amounts(tab) == ["Egg {7312 - beet}", "Beet {beet}"]
  }

  tab.click("Egg")
  lay_stencil(tab, "Wave")
  expect amounts(tab) == ["Egg 1688", "Spinach 5624"]
  reload(tab)
  expect amounts(tab) == ["Egg 1688", "Spinach 5624"]
}

test "keys stop the plunger, repack the press and choose a tool" {
  set_time_limit(480s)
  tab = open()
  wait(250ms)
  tab.press("p")
  wait(250ms)
  expect tab.is_visible("Push")
  tab.press("r")
  tab.press("4")
  wait(250ms)
  expect tab.texts(css(".accounts b")) == ["0", "0"]
  expect tab.attribute("Carve", "aria-pressed") == "true"
}

test "random clicks and keys never make the page panic" {
  set_time_limit(480s)
  open().run_random_steps(40)
}

test "soft dough fills most of the ribbon, on its own side, and stiff dough is speckled" {
  set_time_limit(480s)
  tab = open()
  pack(tab, "Soft and stiff")
  redraw(tab)

  // From 22 to 32, the top half is all saffron and the bottom half all ink. Neither has much blue.
  expect any k in 0..40 {
    color_at(tab, 24 + F32(k % 20) * 0.3, 45.5 + F32(k / 20)).b > 110
  }

  expect every k in 0..40 {
    color_at(tab, 24 + F32(k % 20) * 0.3, 15.5 + F32(k / 20)).b < 110
  }

  tab.click("Push")
  wait(9s)
  redraw(tab)
  for x in [126, 134] {
    expect hue_at(tab, F32(x), 25) is :saffron | :tomato
    expect hue_at(tab, F32(x), 42) is :ink | :egg
  }

  // On the table, the soft dough takes up more than half of the ribbon's width.
  expect hue_at(tab, 144, 38) is :saffron | :tomato

  // The card dots the stiff dough, and the floor behind the plunger has a ghost of the packing.
  expect color_at(tab, 11, 83 + 51).b > color_at(tab, 10, 83 + 50).b + 40
  expect color_at(tab, 9, 14).r > color_at(tab, -3, 14).r + 10
}

test "a die is drawn the right way up, and an old ribbon slides off the table" {
  set_time_limit(480s)
  tab = open()
  tab.click("Stop")
  tab.click("Metal")
  tab.click("Mirror")
  wait(500ms)
  tab.set_gpu_drawing(true)
  touch(tab, 103, 27)
  expect hue_at(tab, 160, 73) == :wood and hue_at(tab, 160 + 21, 73) == :tomato

  point_at(tab, 290, -20)
  redraw(tab)
  expect hue_at(tab, 103, 27) == :bronze and hue_at(tab, 103, 37) == :beet
}

test "Pack or Dye on metal leaves the ribbon, the sheet and Undo, until the sweep reaches dough" {
  set_time_limit(480s)
  tab = open_flag_sheet()
  press_to_the_end(tab)
  (promised, packed) = (sheet_text(tab), amounts(tab))
  tab.click("Pack")
  touch(tab, 121.5, 4.5)
  tab.click("Dye")
  touch(tab, 121.5, 83 + 4.5)
  expect good_length(tab) == "The good length is strokes 1 to 88." and sheet_text(tab) == promised

  click(tab, "Undo")
  expect status(tab).starts_with("Layers packed") and sheet_text(tab) == ""
  click(tab, "Redo")
  tab.click("Pack")
  drag(tab, (121.5, 4.5), (60, 4.5))
  expect amounts(tab) != packed and sheet_text(tab) == ""
  click(tab, "Undo")
  expect amounts(tab) == packed and sheet_text(tab) == promised
}

test "holding the wheel pushes until it's let go, whatever a second finger does" {
  set_time_limit(480s)
  tab = open()
  pack(tab, "Plain dough")
  point_at(tab, -21, 16)
  tab.pointer_down()
  wait(1s)
  tab.finger_down(css("canvas"), 900.0, 100.0)
  tab.finger_up()
  wait(1s)
  tab.pointer_up()
  wait(2s)

  // In two seconds, the plunger has begun its fifth stroke.
  expect tab.texts(css(".accounts b")) == ["320", "320"]
}

test "one Undo too many can be taken back, by the keys or the button" {
  set_time_limit(480s)
  tab = open()
  _ = draw_line_of_ink(tab)
  for is_by_keys in [true, false] {
    click(tab, "Undo")
    expect tab.texts(css(".accounts li span")) == ["Egg"]
    if is_by_keys { tab.press("ctrl+shift+z") } else { tab.click("Redo") }
    wait(250ms)
    expect tab.texts(css(".accounts li span")) == ["Egg", "Squid ink"] and tab.is_disabled("Redo")
  }
}

test "the ribbon can be traced with the keyboard alone" {
  set_time_limit(480s)
  tab = open()
  tab.click("Stop")
  tab.press_in(css("canvas"), "right")
  wait(250ms)
  expect status(tab).starts_with("This medium ")
}

fn press_times(tab: BrowserTab, key: Str, times: Int) {
  for _ in 0..times { tab.press(key) }
}

// The keys' cursor starts at (132.5, 32.5), and Shift takes it eight cells at a time.
test "each tool does the same by the keys as by the pointer, on a table that's upright or not" {
  set_time_limit(480s)
  tab = open()
  is_upright = each(false, true)
  if is_upright { tab.resize(390, 800) }
  (back, up, down) = if is_upright { ("up", "left", "right") } else { ("left", "up", "down") }
  pack(tab, "Tricolore")
  tab.focus(css("canvas"))
  press_times(tab, "shift+{back}", 3)
  tab.press(up)
  wait(250ms)
  expect status(tab).contains("column 109, row 32,")

  for tool in ["Dye", "Pack", "Metal", "Carve"] {
    tab.click(tool)
    before = amounts(tab)
    drag(tab, (108.5, 31.5), (108.5, 15.5))
    by_pointer = amounts(tab)
    tab.click("Undo")

    tab.focus(css("canvas"))
    tab.key_down("space")
    press_times(tab, "shift+{up}", 2)
    tab.key_up("space")
    press_times(tab, "shift+{down}", 2)
    wait(250ms)
    expect by_pointer != before and amounts(tab) == by_pointer
  }
}

test "the keys' brush lifts when the table loses the focus, and the pointer then works again" {
  set_time_limit(480s)
  tab = open()
  pack(tab, "Plain dough")
  tab.click("Squid ink")
  tab.press_in(css("canvas"), "shift+left")
  tab.key_down("space")
  tab.focus("Squid ink")
  tab.key_up("space")
  wait(250ms)
  dabbed = amounts(tab)
  point_at(tab, 20, 10)
  wait(250ms)
  expect dabbed.size == 2 and amounts(tab) == dabbed

  touch(tab, 20, 10)
  expect amounts(tab) != dabbed
}
