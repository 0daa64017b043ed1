# Reviews

## 2027-01-09, at 1496068: no bug found

### What was tried

- **The weight,** in the built page in Chromium: the ticket's figures for cases 1, 2 and 5, 20 entries
  at and past the limits or oddly written, and leaving the field by Tab, a click, a tap and closing
  the panel. Ctrl+Z from five places, held down, and on a Cyrillic layout. Two tabs, reloads, a
  damaged saved weight or sheet, and a weight given as the work began.
- **The sheet:** pushing to the end against its grams, a stencil and Undo, a sealed die, a phone's
  size, and 300 random steps. Printed to PDF, 16 layers at 19,999 g fit one page of A4 or Letter
  within margins of up to 19 mm. At 25 mm, Letter takes two.
- **The rules,** on 240 random designs drawn with the brushes. Every one with an opening pressed to
  the end and laid 5,632 pieces. Every sheet came true when packed as listed, and its layers made the
  batch's weight at six weights from 500 to 20,000 g.
- **Not tried:** the picture itself, a real phone, GPU or printer, or any browser but Chromium.

### For the owner to decide

None of these breaks a rule. README.md gives the first three.

1. **Should a layer that needs dough ever read 0 g?** On Tagliatelle's die, order egg 1, spinach 9,
   work it out and give 500 g. Course 1's first two layers read 0 g, as a layer of solid metal does,
   but they hold 2 and 6 pieces. She'd leave them out. Over 93 random sheets on the recipes' dies at
   500 g, 15 layers read so. "Under 1 g" would tell the two apart.
2. **Should a stroke be good with none of an ordered stripe?** With plain egg dough, order egg 9,
   squid ink 1, egg 9, on a die whose only metal is rows 1–2, 17–18, 33–34 and 49–50 of columns 125
   to 128. There's no ink in the press, yet there's a good length of one stroke, since no piece of
   that stroke falls in so thin a stripe.
3. **Should one Undo bring back the saved design?** Draw a design, pick a recipe, work out an order
   and Undo once. The recipe is back on the table, but the worked-out loading is still what's saved,
   so a reload now would lose her drawing. A second Undo saves the drawing again.
4. **Should another tab's order take a sheet away?** With a sheet showing, change the order in a second
   tab, and reload the first. It has the second's order, and no sheet. Entering the old order again
   brings the sheet back.

## 2027-01-09, at a203eae: two bugs

This one looked where the review above didn't: the picture, tracing, touch, the tour and small windows.

### Bugs

1. **Undo during the tour saves the tour's stencil as her design, over the one that she drew.**
   - *Input:* with nothing saved, leave a tab on the tour until it reaches Feathers ("Round
     pellets…"), which takes about 2¼ minutes. In a second tab, pick Plain dough and draw a line with
     Pack. In the first tab, press Undo once. Reload the second.
   - *Right:* her line. README.md says that the browser keeps "the last packing and die that you
     made", and she made nothing in the first tab.
   - *Seen:* the tour's Candy twist, called "A recipe of your own". Her line is gone, and Undo is
     disabled. With one tab and no drawing, the same Undo saves the Candy twist too, so a later
     visit opens with it and has no tour.
2. **On a small phone held sideways, the controls crowd out the table and the sheet.**
   - *Input:* open the page in a window of 640 by 280, which is about what a 640 by 360 phone leaves
     under its browser's bars. Then open Stripes.
   - *Right:* a press that's large enough to draw in, and a sheet that can be read. TICKET.md asks
     that it work on a phone, and README.md gives no limit on how it's held.
   - *Seen:* the controls take 239 pixels, and the page doesn't scroll. The table is 41 pixels high,
     so the barrel's 64 rows get about 14. The panel is as low, which is less than one of its
     buttons. Both get 92 pixels at 667 by 331. A laptop's window of 1366 by 650 has no table at all
     when it's zoomed to 300%. A phone that's held upright is fine.

### What was tried

- **The picture,** in the built page in Chromium, on a software GPU: no metal, slits at the walls, a
  comb of 16 openings, a winding channel, a sealed pocket, and a sheet's cuts on a phone. Halfway
  through three batches of squid ink alone, no other flavor was drawn.
- **Tracing,** on 698 random dies drawn with the brushes, with soft and stiff dough, pressed to the
  end. Every piece on the table was in view, clear of the card, found by a touch and taken in by the
  fine dye brush. Every seventh piece's thread was followed, and reached it in steps of under seven
  cells.
- **Keys and touch:** shortcuts before any click, in a menu, in a select, and after the focused button
  has gone. A second finger, a canceled touch, turning the phone in mid-sweep, and holding the wheel.
- **Mishaps:** full storage, going offline before working an order out, the GPU's process crashing
  in mid-sweep, no WebGPU, and leaving the page and coming back. A whole tour saved nothing and
  raised no error, and its memory grew by about 40 MB in seven minutes.
- **Not tried:** a real phone, GPU, printer or screen reader, or any browser but Chromium.

### For the owner to decide

1. **Should a dab on solid metal count as a change?** On Tricolore, work out spinach 1, egg 1,
   tomato 1 and push to the end. With Pack's middling brush, click the metal at column 122, row 5.
   No piece of dough changes, but the ribbon is cleared and the sheet goes. Undo brings back only the
   sheet. Dye on the card's metal takes the sheet away too, and on a recipe the Pack click replaces
   the saved design. The dab does show if that metal is later carved away.
