# Through the Pasta Die

A pasta press, seen in section and drawn by WebGPU. Colored doughs go into the barrel, the plunger
pushes, and the fast middle and the dragging edges stretch them into a striped ribbon that winds
across the table. Left alone, it works through its recipes.

    stet run     # serves it at http://127.0.0.1:8080
    stet test    # runs the tests, some of them in Chromium

- **Trace.** Touch the ribbon, and a thread leads back to the cell where that piece began. A card
  keeps the barrel's plan after the barrel is empty. Touch a cell there to see where it went.
- **Pack** six flavors of dough, each soft, medium or stiff, in the barrel or on the card.
- Draw **metal** in the die, or **carve** it away, for a nozzle, dividers or several openings.
- **Push**, or hold the wheel to push by hand. Repacking or changing the die starts the batch again.
- **Dye** the ribbon by hand or with a stencil, and the card shows how to pack for that pattern.
  Dye changes the flavor of a piece's starting cell, so it rewrites what was packed.

The keys are P to push or stop, R to repack, 1 to 5 for the tools, and Ctrl+Z to undo.

## How it works

The press is a grid of 128 by 64 cells, and each clear cell holds one piece of dough. In a stroke,
the plunger moves on by one column. `flow.stet` finds the flow that takes the least work, and
`routes.stet` turns it into 64 chains of cells from the plunger to an opening. `press.stet` checks
those, and shoves the pieces along them. `drift.stet` keeps a finer place for each piece, at which
it's drawn, and has neighbors trade cells to match. The press makes a stroke all at once, so the
figures on the page count the one that's under way.

`world.stet` takes the page's orders and keeps time, `ledger.stet` keeps its figures, `tracing.stet`
and `thread.stet` follow a piece back, and `draw/` has the shaders. All of these are in site/src.

## The rules

### Proved

These hold for any die, packing and routes. They don't say that a call always ends, or never panics.

- **As much leaves as is displaced.** Exactly as many pieces have left as the plunger has displaced
  cells. Ahead of the plunger, every clear cell is full (`press.stet`).
- **No color is lost.** Every piece that was packed is in exactly one place, a cell or the ribbon.
  For each flavor, the pieces in the press and in the ribbon add up to those in the packing
  (`account.stet`).
- **Each piece traces back to its starting cell.** It's named for that cell. After a stroke, each
  cell and each new place in the ribbon has the piece that the routes brought there, one cell along
  for each route that it lay on. The press's only other move is a trade between two neighbors, and
  a piece that's in the ribbon keeps its place (`press.stet`). Here the ribbon is the list of pieces
  that have left. Laying those on the table is only tested.
- **With no clear opening, the plunger refuses.** The press makes a stroke just when it has travel
  left and is given a clear route from every cell of the plunger's face. Otherwise nothing changes.
  If metal walls the plunger off from every opening, it refuses all routes, the batch is blocked
  from the start, and a blocked batch stands still (`batch.stet`). Finding routes is only tested.
- **The figures are those of the batch on the table,** after any orders and any time, dye, undo and
  repacking included. There's a line for each flavor that was packed, and each figure is a true
  count (`ledger.stet`). That each order does what it should, and that the page prints the figures,
  is only tested.
- **The report on a traced piece** has its own column, row and dough, and the stroke that it left
  at (`report.stet`). Finding the piece under a touch on the ribbon or in the press is only tested,
  and so is putting the report into words.
- **A thread keeps out of the metal.** Inside the press it starts in the piece's own cell, and each
  step goes at most five columns and rows in all, with no metal in the box between its two cells
  (`thread.stet`). That it gets as far as the piece, the points that it takes within those cells,
  and its part on the table are only tested.

Those proofs rest on which cells are neighbors and which a block of metal covers, and both are
proved too (`grid.stet`, `die.stet`).

### Checked as it runs

The flow and its routes are worked out in floating point, and nothing is proved of them. The press
checks every stroke's routes, so a bad one would block the plunger, and couldn't lose or misplace
any dough.

### Only tested

- Routes are found whenever there is a way out, and each row that dough can leave by is in just one
  opening. Both are tried on random mazes, against a plain flood.
- The middle runs ahead, the edges drag, corners linger, and soft dough overtakes stiff.
- The table has just the pieces that have left, a touch finds the piece that lies there, and its
  thread runs all the way to it in steps of under seven cells. That's tried on every piece of a
  whole batch with no metal, a comb, two slits and a maze. Touches are also tried on generated
  openings.
- The same packing and die give the same ribbon at any frame rate, and after any dye or undo. So a
  stencil's packing gives its pattern.
- All that's drawn and written on the page, and that the GPU's copies are up to date.

### The picture

It's smoother than the cells. After a stroke, a piece is drawn up to two and a half cells from its
own, and colors are blended, so a lone piece may be hidden by those around it. A thread goes by the
places where its piece was drawn. Where those are far apart or have metal between them, as in a
narrow slit, it takes the shortest clear way, which needn't be the cells that the piece went
through. The tests draw on a software GPU, and the frame rate on a real one hasn't been measured.

## Stet's parts

The page uses the look, icons, menus, tooltips, shortcuts and extra/undo. It leaves tabs, since the
tools have no panels, and toasts, since a blocked press is a lasting state that the status line
shows.
