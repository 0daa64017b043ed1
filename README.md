# Through the Pasta Die

This page is for a pasta maker who wants a striped ribbon, and needs to know how to load her press.
That's hard to guess, because dough runs ahead in the middle of the barrel and drags at the walls.
You list the stripes that you want, and the page works out a loading, in grams. It then presses the
ribbon in front of you, and marks where to cut it.

## Running it

You need Stet, and a browser that has WebGPU.

    stet run      # serves the page at http://127.0.0.1:8080
    stet test     # runs the tests, some of them in Chromium
    stet prove    # proves the claims

The page shows a press in section, on a table. The plunger pushes dough along the barrel and out
through the *die*, the metal that shapes the opening. A card next to it shows how the barrel was
packed. The press has 128 columns and 64 rows of cells, and each clear cell holds one *piece* of
dough. A *stroke* moves the plunger by one column, and a batch takes 88 strokes.

## An example

This makes a ribbon with five even stripes from a kilogram of dough. If you've given an order
before, clear it first.

1. Open **Recipes** and pick **Tricolore**, whose die is a funnel with one opening.
2. Press **Stripes**, and then **Start an order**. The order begins as spinach and egg.
3. Press **Add a stripe** three times, and change the fifth stripe to Spinach. The order is now
   spinach, egg, tomato, egg and spinach, each 1 part wide.
4. Type 1000 in **Batch weight**, and press Enter.
5. Press **Work it out**. After a few seconds the press is repacked, and a loading sheet appears at
   the foot of the panel. It promises a good length of 78 strokes, from 11 to 88, and these weights.

   | Flavor  | Good  | Trimmed | Left over | Total |
   |---------|-------|---------|-----------|-------|
   | Egg     | 284 g | 56 g    | 46 g      | 386 g |
   | Tomato  | 121 g | 20 g    | 28 g      | 169 g |
   | Spinach | 278 g | 11 g    | 156 g     | 445 g |

6. Read the sheet, or **Print** it, to load a real press. It divides the barrel into six *courses*,
   which you load from the die end, and each course into flat layers. Course 3 is the longest, and
   fills columns 34 to 90.

   | Flavor  | Rows     | Weight |
   |---------|----------|--------|
   | Spinach | 1 to 17  | 133 g  |
   | Egg     | 18 to 28 | 86 g   |
   | Tomato  | 29 to 36 | 62 g   |
   | Egg     | 37 to 46 | 78 g   |
   | Spinach | 47 to 64 | 140 g  |

7. Press **Push**, and wait about 40 seconds for the plunger to stop. Two white lines now cross the
   ribbon, one near its tip and one at the opening. Cut there, and you have 683 g of striped ribbon.
   "The ribbon so far" gives the same weights that the sheet promised.

Touch the ribbon anywhere, and a thread leads back to the cell where that piece began.

## The rules

### The press

- One piece leaves for each cell that the plunger sweeps, and the dough ahead of it has no gaps.
  Every piece is either in the press or in the ribbon, so no color is lost.
- If no opening is clear, the plunger refuses, and nothing moves.
- The middle runs ahead, the edges drag, corners linger, and soft dough overtakes stiff.
- The same packing and die always give the same ribbon, at any speed. Flavor doesn't affect the flow.
- The counts under the table say where each flavor's pieces are.

### The tools

- **Trace** follows a piece back to its true starting cell. Touch a cell on the card to see where
  its piece went.
- **Pack** draws six flavors of dough, each soft, medium or stiff, in the barrel or on the card.
  **Metal** adds to the die and **Carve** takes from it, to make a nozzle, dividers or several
  openings. Any such change starts the batch again.
- **Dye** paints the ribbon, by changing the flavor of each piece's starting cell. The card then
  shows how to pack for that pattern. A stencil can only be laid on a finished batch.
- A sweep of Pack or Dye is no change at all until it changes a piece, so a dab on solid metal does
  nothing. Once it does, it also goes under any metal on its way, where carving shows it.
- The view backs away to show a long ribbon, but never while a brush is down.
- **Push** runs the plunger, or you can hold the wheel to push by hand. **Repack** starts the batch
  again.
- The keys are P to push or stop, R to repack, 1 to 5 for the tools, Ctrl+Z to undo and Ctrl+Shift+Z
  to redo. While the table has the focus, the arrows move a cursor, and Space touches or draws just
  as the pointer would.

### The order and the good length

An order has two to seven stripes, from the top of the opening down. Each has a flavor and a width of
1 to 9 parts, and neighbors must differ. Each change in the form counts at once, but while two
neighbors are alike, the form says so and the last order stands. An order stands until you clear it,
even if you pick a recipe, and any ribbon is judged against it.

- Each opening makes a strand, which is to have the whole order. The pieces that a stroke adds to a
  strand count as evenly spaced across it. Each belongs to the stripe under its middle, or on a
  border to the later one, and is right if it has that flavor.
- A stroke is good if at least 58 of its 64 pieces are right, every stripe has a piece, and at least
  half of each stripe's pieces are right. That counts all strands together, so one strand may miss a
  stripe in a good stroke.
- The good length is the longest unbroken run of good strokes so far, and the earliest on a tie. A
  cut is marked across each strand at both ends. A cut that hasn't slid out yet is at the opening.
- A flavor's pieces are good, trimmed (out, but not in the good length) or still in the press.

### The loading and its sheet

**Work it out** repacks the press in medium dough, ready to push. The same order and die always give
the same loading. Its good length is long, but needn't be the longest possible.

- There are at most six courses, each at least 8 columns long, which fill all 128 columns.
- A course fills all 64 rows with flat layers, each at least 2 rows thick. There's one for each
  stripe, in order, repeated for each opening. Metal stays metal.
- The work is refused, and nothing changes, if no opening is clear, a course would need over 16
  layers, no stroke has a piece for every stripe (one is too thin for the die), or no loading with a
  good stroke is found.
- Any change to the order, packing or die abandons the work.
- The sheet lists the courses, and promises the good length and each flavor's figures. It shows only
  while the order, packing and die are those that it was worked out for.
- The sheet prints by itself on one page of A4 or Letter.

### Grams

The batch's weight is that of all the dough in the press, in whole grams from 500 to 20,000. You can
give it with or without an order, and it counts when you press Enter or leave the field.

- Write it in digits, as 14624 or 14,624. Anything else is refused with the range, and stays in the
  field to be mended, while the last weight stands. Emptying the field clears the weight.
- While a weight stands, the sheet and "The ribbon so far" give whole grams in place of pieces.
  Nothing else depends on it. Changing it doesn't restart the batch, abandon the work, take the
  sheet away or end the tour, and it stands whatever becomes of the order, packing or die.
- Every piece weighs the same, and each figure is less than a gram from what its pieces weigh.
- The grams add up as the pieces do. A flavor's good, trimmed and in-press dough make its total, and
  so do its layers. The totals make the batch's weight. So a figure isn't always the nearest gram,
  two layers of one size may be a gram apart, and a layer of under a gram may read 0 g.

### Undo and saving

Your *design* is the packing and the die, with their sheet.

- Undo goes back 50 steps, within one visit, and Redo restores them. A sweep, a stencil, a recipe
  and a change of order are each one step. So is working it out, unless that sheet is already showing.
- The weight isn't a step. In its field, Ctrl+Z drops an entry that hasn't counted, and if there's
  none it's the page's Undo.
- The browser keeps one design, the order and the weight, and the page opens with those. The weight
  is the same in every tab at once.
- Whenever you change the design or work out a loading, that replaces the saved design, even one from
  another tab, and your order is saved with it. Picking a recipe or giving an order doesn't replace it.
- Undoing a saved change puts back the design that this tab had before, which is the one that it
  opened with or last saved. So Undo doesn't bring back what another tab saved in the meantime. If
  this tab had none, what's saved is left alone. Redo saves the change again.
- If there's no saved design and no order, the page gives a *tour* of its recipes until you take
  over. Nothing that the tour made is saved until you change it, even if Undo or Redo brings it back.
- A saved sheet keeps the promise that it was saved with. One that was saved under an earlier rule
  for a good stroke isn't shown, but its packing, die and order open, and can be worked out again.
- If something that was saved can't be read, the page opens without it.

### Small windows

In any window of at least 320 by 210, the table is at least 200 pixels high while the Stripes panel
is closed, and so is the panel when it's open. Where the controls would leave less, they scroll, in a
column beside the table on a phone that's held sideways, and otherwise below it. Every control stays
in reach, no words lie across one, and the longest sheet fits. On the narrowest phones a tool's
options scroll sideways, and a very small table has no title.

## Limits

- An order with very thin stripes, or with about 12 layers or more, often gets a short good length.
- The picture is smoother than the cells. A piece is drawn up to two and a half cells from its own,
  and colors are blended, which can hide a lone piece. At the edge of a stripe, a touch can name the
  color beside the one that you see. That's about one spot in seven on Chevrons, and one in twenty on
  Tagliatelle.
- The figures count the stroke that's under way, so they're up to 64 pieces ahead of the picture. A
  piece can be said to have left while it's still drawn in the nozzle.
- A thread goes by the places where its piece was drawn, and takes the shortest clear way between
  them. That needn't be the very way that the piece went. Past a thin divider, about one thread in a
  thousand takes the wrong side.

## What's proved, and what's only tested

The proofs hold for any die and packing, but they cover only what the page works out. That your
touches and keys do what they should, and that the answers are drawn, printed and stored, is only
tested. No proof says that the page never hangs or stops with an error.

| Subject | This is proved | This is only tested |
|-|-|-|
| The press | As much leaves as is displaced, no color is lost, and a closed die refuses. The counts under the table are true, whatever you do. | The dough flows as real dough would, and gives the same ribbon each time. |
| Tracing | A piece keeps its starting cell as its name, and its turn in the ribbon. Its cell, dough and stroke are reported truly. The cells that a thread joins start at that one, keep out of the metal, and are at most five apart. | Each piece lies in its place on the table, a touch finds the one that's drawn there, and the line of the thread reaches it. |
| The tools | Moving a brush costs nothing until a piece or the die changes. A stencil waits for a finished batch, and a growing ribbon doesn't move the view under a brush. | The page tells rightly whether a piece has changed, and until then keeps the work and the saved design. Dye takes on the piece under the brush. |
| The order | It keeps to its limits, and each place across a strand belongs to the right stripe. | The form follows Undo, and says when neighbors are alike. |
| The good length | It's the longest run of the strokes that were judged good, and each of those has some of every stripe. A flavor's good, trimmed and in-press pieces are counted truly, and add up to what was packed. | A stroke's pieces are found on the strands and judged rightly, and the cuts are in the right places. |
| The loading | It keeps to the limits on courses and layers, and packs each cell with its layer's flavor, in medium dough. | Its layers follow the order, its good length is long, and it's the same each time. It's refused or abandoned when it should be. |
| The sheet | It never shows for another order, packing, die or rule. A new sheet's figures for a flavor add up to what it packs. | It does show for its own design, lists every flavor and the right layers, and its promise comes true. |
| Grams | Given the weight and the counts of pieces, with each flavor once and in the usual order, each figure is less than a gram out and they add up. Weighing changes no flavor, row or column. | What you type is read rightly, the page shows the right unit, and the weight changes nothing else. |
| Saving | The tour, time and picking a recipe never save a design. Apart from Undo and Redo, none is saved but the one on the table, just after you've changed it. | Your changes are saved and outlast a reload, and Undo and Redo put back what they should. |

Dough moves along *routes*, which are chains of cells from the plunger to an opening, and by trading
places with a neighbor. The proofs hold for any routes and any number of trades. Finding the routes
is only tested, but they're checked on every stroke, so a bad one couldn't lose any dough. If an open
die's routes failed that check, the page would stop with an error.

The example above and the rules for small windows are only tested. Many tests use random mazes,
orders and commands, and compare the answers with those of a slow, plain model. The picture is tested in
Chromium on a software GPU, so the frame rate on a real one hasn't been measured.

## For the next programmer

The code is in site/src, and each file begins by saying what it's for.

| To change | Start at |
|-|-|
| How dough moves | `batch.stet` makes a stroke from `flow.stet`, `routes.stet`, `press.stet` and `drift.stet`. |
| What a command does | `world.stet` obeys it, with `hand.stet`, `motion.stet`, `tour.stet` and `jobs.stet`. |
| Undo and saving | `history.stet` decides when a design is saved, and `saving.stet` writes it to the browser. |
| The good length or the loading | `verdict.stet` judges a ribbon. `sheet.stet` presses one trial batch in a worker, and `search.stet` nudges a loading to suit it. |
| Pieces and grams | `figures.stet` chooses the unit, and `scale.stet` weighs. |
| The page | `app.stet` has the views, `session.stet` runs each frame, and `draw/` has the shaders. The top of site/style.css lists the layouts. |

Tests share their helpers through `helpers.tests`, `world_helpers.tests` and `page_helpers.tests`.
Spec functions and slow models, such as `World.suits` and `judged_by_hand`, look like copies of the
code that they check. Keep them apart from it, or one slip would change both.

The page uses Stet's look, icons, menus, tooltips, shortcuts, storage, worker, extra/data_table and
extra/undo. It leaves out these parts:

- It has no tabs, since the tools have no panels.
- It has no toasts, since a blocked press and a refusal are lasting states, which stay on the page.
- It has no dialog, since that's modal, and the press has to stay in reach beside the sheet.
- It doesn't use extra/sortable, since a stripe's flavor and width can be picked in any row.
