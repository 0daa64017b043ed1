# Through the Pasta Die

A pasta press, seen in section and drawn by WebGPU. Colored doughs go into the barrel, the plunger
pushes, and the fast middle and the dragging edges stretch them into a striped ribbon that winds
across the table. Left alone on a first visit, it works through its recipes.

    stet run     # serves it at http://127.0.0.1:8080
    stet test    # runs the tests, some of them in Chromium

- **Trace.** Touch the ribbon, and a thread leads back to the cell where that piece began. A card
  keeps the barrel's plan after the barrel is empty. Touch a cell there to see where it went.
- **Pack** six flavors of dough, each soft, medium or stiff, in the barrel or on the card.
- Draw **metal** in the die, or **carve** it away, for a nozzle, dividers or several openings.
- **Push**, or hold the wheel to push by hand. Repacking or changing the die starts the batch again.
- **Dye** the ribbon by hand or with a stencil, and the card shows how to pack for that pattern.
  Dye changes the flavor of a piece's starting cell, so it rewrites what was packed.
- Order **stripes**, to see where to cut the ribbon and get a sheet that says how to load the press.
- Give the batch's **weight**, and the sheet is in grams.

Until a sweep of Pack or Dye changes a piece of dough, it's no change at all, so a dab on solid
metal does nothing. A sweep that does change one also goes under any metal on its way, where carving
shows it.

The keys are P to push or stop, R to repack, 1 to 5 for the tools, Ctrl+Z to undo and Ctrl+Shift+Z
to redo. While the table has the focus, the arrows move a cursor, and Space touches or draws.

The browser keeps the last packing and die that you made, and the page opens with those. Picking a
recipe doesn't replace them, but drawing on it or working out a loading does. Nothing that the tour
made is saved until you change it, even if Undo or Redo brings it back.

Undo goes back 50 steps, within one visit. Undoing a change that was saved puts back the design that
this tab had before, with its sheet. That's the one that it opened with or last saved. If it had
none, what's saved is left alone. Redo saves the change again.

In any window of at least 320 by 210, the table is at least 200 pixels high while the Stripes panel
is closed, and so is the panel when it's open. Where the controls would leave less, they scroll: in a
column beside the table on a phone that's held sideways, and otherwise below it. On the narrowest
phones a tool's options scroll sideways, and a very small table has no title.

## Ordering stripes

**The order** has two to seven stripes, from the top of the opening down, each with a flavor and a
width of 1 to 9 parts. Neighbors must differ. Every strand is to have the whole order. It stands
until you clear it, even if you pick a recipe. The Stripes button opens its form, where each change
counts at once. While two neighbors are alike, the form says so, and the last order stands.

**The good length.** While an order stands, any ribbon is judged against it.

- The pieces that a stroke adds to a strand count as evenly spaced across it. Each belongs to the
  stripe under its middle, or on a border to the later one, and is right if it has that flavor.
- A stroke is good if at least 58 of its 64 pieces are right, every stripe has at least one piece,
  and at least half of each stripe's are right. That counts all strands together, so one strand may
  miss a stripe in a good stroke.
- The good length is the longest unbroken run of good strokes so far, and the earliest on a tie. A
  cut is marked across each strand at both ends. One that hasn't slid out yet is at the opening.
- Each flavor's pieces are good, trimmed (out, but not in the good length) or still in the press.

**Work it out** repacks the press for the order and the die, in medium dough, ready to push. The
same order and die always give the same loading. Its good length is long, but needn't be the longest.

- There are at most six courses, each at least 8 columns long, which fill all 128 columns.
- A course fills all 64 rows with flat layers, each at least 2 rows thick: one for each stripe, in
  order, repeated for each opening. Metal stays metal.
- Any change to the order, packing or die abandons the work.
- It's refused, and nothing changes, if no opening is clear, a course would need over 16 layers, no
  stroke has a piece for every stripe (one is too thin for the die), or no loading with a good
  stroke is found.

**The sheet** lists the courses, die end first, and promises the good length and each flavor's
figures. It prints by itself on one page. It shows only while the order, packing and die are those
that it was worked out for.

Changing the order is a step of Undo, and so is working it out, unless that sheet is already showing.
The order and the sheet outlast a reload. The sheet is saved with its design, and its promise is
read back as it was saved. One that was saved under an earlier rule for a good stroke isn't shown,
though its packing, die and order open, and can be worked out again. An order by itself doesn't
replace the saved design, but does end the tour.

## Weighing in grams

**The batch's weight** is that of all the dough in the press, in whole grams from 500 to 20,000. Its
field is under the order, and is there without one too. It counts at Enter, or on leaving the field.

- Write it in digits, as 14624 or 14,624. Anything else is refused with the range, and stays in the
  field to be mended, while the last weight stands. Emptying the field clears the weight.
- It stands until you change it, whatever becomes of the order, packing or die. It outlasts a
  reload, and is the same in every tab.
- It never changes the loading, the ribbon or the good length. Changing it isn't a step of Undo, and
  doesn't restart the batch, abandon the work, take the sheet away or end the tour.
- In its field, Ctrl+Z drops an entry that hasn't counted. If there's none, it's the page's Undo.

**The figures.** Every piece weighs the same. While a weight stands, the sheet and "The ribbon so
far" give whole grams in place of pieces. Rows, columns, strokes and the counts under the table stay.

- Each weight is less than a gram from what its pieces really weigh.
- The grams add up as the pieces do. A flavor's good, trimmed and in-press dough make its total, and
  so do its layers. The totals make the batch's weight.
- So a figure isn't always the nearest gram, and two layers of one size may be a gram apart. A layer
  that weighs less than a gram may be listed as 0 g.

## Limits

- **Many layers or very thin stripes can get only a short good length.** That's often so from about
  12 layers up.
- **There's one saved design.** A newer one replaces it, even from another tab, and once there is
  one the tour no longer runs. Undo doesn't bring back what another tab saved after this one opened.
- **Colors are blended,** so at the edge of a stripe a touch can name the color beside the one
  that's seen. That's about one spot in seven on Chevrons, and one in twenty on Tagliatelle.
- **The figures count the stroke that's under way,** so they're up to 64 pieces ahead of the
  picture. A piece of that stroke can be said to have left while it's still drawn in the nozzle.
- **A thread needn't be the very way that its piece went.** Its starting cell is the true one, but
  past a thin divider about one thread in a thousand takes the wrong side.

## How it works

The press is a grid of 128 by 64 cells, and each clear cell holds one piece of dough. In a stroke,
the plunger moves on by one column. `flow.stet` finds the flow that takes the least work, and
`routes.stet` turns it into 64 chains of cells from the plunger to an opening. `press.stet` checks
those, and shoves the pieces along them. `drift.stet` keeps a finer place for each piece, at which
it's drawn, and has neighbors trade cells to match. The press makes a stroke all at once, so the
figures on the page count the one that's under way.

`world.stet` takes the page's orders and keeps time, `ledger.stet` keeps its figures, `tracing.stet`
and `thread.stet` follow a piece back, and `draw/` has the shaders. All of these are in site/src.

`verdict.stet` judges a ribbon against the order in `stripes.stet`. Flavor has no effect on the flow,
so `sheet.stet` presses one batch of medium dough, in a worker, to see where each cell's piece comes
out. `search.stet` then nudges the edges of a `loading.stet` from a fixed seed, and the promise is the
verdict on that batch with the best loading's flavors. It takes a few seconds in all.

`world.stet` also decides what's saved, since each step of Undo remembers the saved design that it
replaced. `session.stet` writes that to the browser.

`weighing.stet` keeps the weight apart from the world, and only the figures' views read it.
`scale.stet` piles the dough up a flavor at a time, rounds the running total, and gives each figure
as the difference between two readings.

## The rules

### Proved

These hold for any die and packing. Three things are left out of all of them:

- The proofs are about what's worked out. That your touches and keys do what they should, and that
  the page draws and prints the answers, is only tested.
- Dough moves along *routes*, which are chains of cells from the plunger to an opening. The rules
  hold for any routes. Finding them, and that they flow as dough would, is only tested.
- They don't say that the page never hangs or stops with an error.

**The press**

- **As much leaves as is displaced.** One piece has left for each cell that the plunger has swept,
  and there are no gaps in the dough ahead of it (`press.stet`).
- **No color is lost.** Every piece is in exactly one place, the press or the ribbon, and each
  flavor's pieces add up to what was packed (`press.stet`, `account.stet`).
- **Each piece traces back to its starting cell.** It keeps that cell as its name, and moves only
  along the routes or by trading places with a neighbor, with no limit on the trades. Once it has
  left, it keeps its turn in the ribbon (`press.stet`). Where it lies on the table is only tested.
- **With no clear opening, the plunger refuses,** and nothing moves. It makes a stroke just when it
  has travel left and a clear route from every row (`press.stet`, `batch.stet`).
- **The counts under the table are true** for each flavor that was packed, whatever you do, dye, Undo
  and repacking included (`ledger.stet`).

**Tracing and dye**

- **A traced piece is reported truly:** its starting column and row, its dough, and the stroke that
  it left at (`report.stet`). Finding the piece under a touch on the ribbon or in the press is only
  tested.
- **A thread starts in the piece's own cell, and keeps out of the metal** inside the press, in steps
  of at most five cells (`thread.stet`). That's proved of the cells that it joins. The line drawn
  through them, its part on the table, and that it reaches the piece are only tested.
- **Until a sweep changes a piece or the die, moving the brush changes nothing** but the hand and
  what it has sketched under metal (`world.stet`). Telling whether a piece has changed is only
  tested, as is that the work and the saved design then stay.
- **A stencil is only laid on a finished batch** (`dye.stet`).
- **A growing ribbon doesn't zoom the view while a brush is down** (`world.stet`).

**Stripes and the sheet**

- **An order has two to seven stripes of 1 to 9 parts, and neighbors differ.** A place across a strand
  belongs to the stripe under it, or on a border to the later one (`stripes.stet`).
- **The good length is the longest run of good strokes,** and the earliest on a tie (`verdict.stet`).
  Judging which strokes are good, and placing the cuts, are only tested.
- **Every stroke of a good length has some of every ordered stripe:** a piece of its flavor, among
  those that belong to it (`verdict.stet`). Finding a stroke's pieces on the strands is only tested.
- **Each flavor's good, trimmed and in-press pieces add up to what was packed,** whatever you do. The
  good ones left within the good length, and the trimmed ones outside it (`verdict.stet`,
  `ledger.stet`).
- **A loading keeps to the limits on courses and layers,** and packs each cell with its layer's
  flavor, in medium dough (`loading.stet`). That the layers follow the order, once for each opening,
  is only tested.
- **A sheet never shows for another order, packing or die,** or if it's marked with an earlier rule
  (`world.stet`, `ledger.stet`). That it does show for its own is only tested.
- **A new sheet's figures for a flavor add up to what it packs of that flavor** (`sheet.stet`). The
  rest of the sheet is only tested: that it leaves out no flavor, that it lists the right columns,
  rows and pieces for each layer, and that its promise comes true.

**The saved design**

- **The tour, the passing of time and picking a recipe never save anything.** Apart from Undo and
  Redo, nothing is saved but the design on the table, just after you've changed it (`world.stet`).
  That your changes are saved, what Undo and Redo put back, and writing it to the browser are only
  tested.

**Grams**

These take the batch's weight and the counts of pieces as given. Reading the weight that you type is
only tested, as are a sheet's list of flavors and its layers' counts.

- **Each weight is less than a gram from what its pieces weigh,** for every layer, figure and total.
  Weighing changes no flavor, row or column (`scale.stet`).
- **The grams add up as the pieces do.** A flavor's figures make its total, and so do its layers. The
  totals make the batch's weight, given each flavor once and in the usual order (`scale.stet`).

Those proofs rest on which cells are neighbors and which a block of metal covers, and both are
proved too (`grid.stet`, `die.stet`).

### Checked as it runs

The flow and its routes are worked out in floating point, and nothing is proved of them. The press
checks every stroke's routes, so a bad one couldn't lose or misplace any dough. If a die had an
opening and its routes failed, the page would panic, and wouldn't say that the die was closed.

### Only tested

- Routes are found whenever there is a way out, and each row that dough can leave by is in just one
  opening. Both are tried on random mazes, against a plain flood.
- The middle runs ahead, the edges drag, corners linger, and soft dough overtakes stiff.
- The table has just the pieces that have left, a touch finds the piece that lies there, and its
  thread runs all the way to it in steps of under seven cells. That's tried on every piece of a
  whole batch with no metal, a comb, two slits and a maze. Touches are also tried on generated
  openings.
- Wherever the plunger stops, a touch or a dab of dye in the press gets the piece that's drawn
  there. On the ribbon, dye always takes on the piece under the brush.
- One Undo takes back any change, and Redo restores it. What was made last outlasts a reload, and
  each tool does the same by the keys as by the pointer.
- Only your own changes replace the saved design, and Undo brings it back. That's tried on two tabs
  that start from the tour and act at random, against a plain record.
- The same packing and die give the same ribbon at any frame rate, and after any dye or undo. So a
  stencil's packing gives its pattern.
- The sheet tells the truth. Tests pack just what it lists, count each layer, push to the end and
  compare, for the ticket's cases and for random orders on recipes' dies, slits and mazes.
- Which strokes are good, against a plain model. How long a good length the search finds, that it
  finds the same one again, its refusals, and abandoning it.
- The weight leaves the loading, the ribbon, the good length, the work and Undo as they were.
- The order, the sheet and the weight outlast a reload, and an older saved design opens. The longest
  sheets fit a phone 320 pixels wide, and one page of A4 or Letter, in pieces or in grams.
- The table and the panel have their room, the controls are in reach, and no words lie across one.
  That's tried in 25 sizes of window, with a mouse and with a touch screen.
- All that's drawn and written on the page, and that the GPU's copies are up to date.

### The picture

It's smoother than the cells. After a stroke, a piece is drawn up to two and a half cells from its
own, and colors are blended, so a lone piece may be hidden by those around it. A thread goes by the
places where its piece was drawn. Where those are far apart or have metal between them, as in a
narrow slit, it takes the shortest clear way, which needn't be the cells that the piece went
through. The tests draw on a software GPU, and the frame rate on a real one hasn't been measured.

## Stet's parts

The page uses the look, icons, menus, tooltips, shortcuts, storage, worker, extra/data_table and
extra/undo. It leaves these:

- Tabs, since the tools have no panels.
- Toasts, since a blocked press and a refusal are lasting states, which stay on the page.
- Dialog, since it's modal, and the press has to stay in reach beside the order and the sheet.
- extra/sortable, since a stripe is only a flavor and a width, which can be picked in any row.
