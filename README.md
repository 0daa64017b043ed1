# Through the Pasta Die

A pasta press, seen in section and drawn by WebGPU. Colored doughs go into the barrel, the plunger
pushes, and the fast middle and the dragging edges stretch them into a striped ribbon that winds
across the table. Left alone, it works through its recipes.

    stet run     # serves it at http://127.0.0.1:8080
    stet test    # runs the tests, some of them in Chromium

- **Trace.** Touch the ribbon, and a thread leads back to the cell where that piece began. A card
  keeps the barrel's plan after the barrel is empty. Touch a cell there to see where it went.
- **Pack** six flavors of dough, each soft, medium or stiff, in the barrel or on the card.
- Draw **metal** in the die, or **carve** it away, for a nozzle, dividers or several openings.
- **Push**, or hold the wheel to push by hand. Repacking or changing the die starts the batch again.
- **Dye** the ribbon by hand or with a stencil, and the card shows how to pack for that pattern.
  Dye changes the flavor of a piece's starting cell, so it rewrites what was packed.

The keys are P to push or stop, R to repack, 1 to 5 for the tools, and Ctrl+Z to undo.

## How it works

The press is a grid of 128 by 64 cells, and each clear cell holds one piece of dough. In a stroke,
the plunger moves on by one column. `flow.stet` finds the flow that takes the least work, and
`routes.stet` turns it into 64 chains of cells from the plunger to an opening. `press.stet` checks
those, and shoves the pieces along them. `drift.stet` keeps a finer place for each piece, at which
it's drawn, and has neighbors trade cells to match. The press makes a stroke all at once, so the
figures on the page count the one that's under way.

`world.stet` takes the page's orders and keeps time, and `draw/` has the shaders. All of these are
in site/src.

## The rules

These are proved, in `press.stet` and `account.stet`, for any die, packing and routes:

- Exactly as many pieces have left as the plunger has displaced cells. Ahead of the plunger, every
  clear cell is full.
- Every piece that was packed is in exactly one place, a cell or the ribbon. For each flavor, the
  pieces in the press and in the ribbon add up to those in the packing.
- A piece is named for the cell that it starts in. A shove moves each piece on its route one cell
  along, and a trade swaps two neighbors. Neither moves any other piece, and one that's in the
  ribbon keeps its place there.
- The press makes a stroke just when it has travel left and is given a clear route from every cell
  of the plunger's face. Otherwise nothing changes. If metal walls the plunger off from every
  opening, it refuses all routes.

These are only tested:

- Routes are found whenever there is a way out. That's tried on random mazes.
- The middle runs ahead, the edges drag, corners linger, and soft dough overtakes stiff.
- The table has just the pieces that have left, a touch finds the piece that lies there, and its
  thread runs back to its starting cell.
- The same packing and die give the same ribbon at any frame rate, and so a stencil's packing gives
  its pattern.
- Which cells are neighbors, and which the die's blocks cover. The proofs take those as given.
- All that's drawn and written on the page.

The picture is smoother than the cells. A piece is drawn up to two and a half cells from its own,
and colors are blended, so a lone piece may be hidden by those around it. The tests draw on a
software GPU, and the frame rate on a real one hasn't been measured.

## Stet's parts

The page uses the look, icons, menus, tooltips, shortcuts and extra/undo. It leaves tabs, since the
tools have no panels, and toasts, since a blocked press is a lasting state that the status line
shows.
