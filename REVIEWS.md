# Reviews

## 2027-01-09, at 1496068: no bug found

### What was tried

- **The weight,** in the built page in Chromium: the ticket's figures for cases 1, 2 and 5, 20 entries
  at and past the limits or oddly written, and leaving the field by Tab, a click, a tap and closing
  the panel. Ctrl+Z from five places, held down, and on a Cyrillic layout. Two tabs, reloads, a
  damaged saved weight or sheet, and a weight given as the work began.
- **The sheet:** pushing to the end against its grams, a stencil and Undo, a sealed die, a phone's
  size, and 300 random steps. Printed to PDF, 16 layers at 19,999 g fit one page of A4 or Letter
  within margins of up to 19 mm. At 25 mm, Letter takes two.
- **The rules,** on 240 random designs drawn with the brushes. Every one with an opening pressed to
  the end and laid 5,632 pieces. Every sheet came true when packed as listed, and its layers made the
  batch's weight at six weights from 500 to 20,000 g.
- **Not tried:** the picture itself, a real phone, GPU or printer, or any browser but Chromium.

### For the owner to decide

None of these breaks a rule. README.md gives the first three.

1. **Should a layer that needs dough ever read 0 g?** On Tagliatelle's die, order egg 1, spinach 9,
   work it out and give 500 g. Course 1's first two layers read 0 g, as a layer of solid metal does,
   but they hold 2 and 6 pieces. She'd leave them out. Over 93 random sheets on the recipes' dies at
   500 g, 15 layers read so. "Under 1 g" would tell the two apart.
2. **Should a stroke be good with none of an ordered stripe?** With plain egg dough, order egg 9,
   squid ink 1, egg 9, on a die whose only metal is rows 1–2, 17–18, 33–34 and 49–50 of columns 125
   to 128. There's no ink in the press, yet there's a good length of one stroke, since no piece of
   that stroke falls in so thin a stripe.
3. **Should one Undo bring back the saved design?** Draw a design, pick a recipe, work out an order
   and Undo once. The recipe is back on the table, but the worked-out loading is still what's saved,
   so a reload now would lose her drawing. A second Undo saves the drawing again.
4. **Should another tab's order take a sheet away?** With a sheet showing, change the order in a second
   tab, and reload the first. It has the second's order, and no sheet. Entering the old order again
   brings the sheet back.
