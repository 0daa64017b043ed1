@import "stet/look";

@palette { color: #f4ab2a; gray: warm }

/* The page has a table, a footer with the controls, and the Stripes panel while that's open.

   The window's width picks the footer. These heights are as measured with a mouse. A touch screen's
   larger buttons make all but the phone's higher, and the page then scrolls if it must.

     Footer    Width            Height
     Full      over 1500        118
     Wide      1061 to 1500     135
     Tablet    701 to 1060      187
     Phone     700 or less      239

   The window's shape picks one of three layouts. The first that fits applies.

     Layout         Window                                    The footer is     The panel is
     Column         550 to 700 wide and under 439 high, or    beside the table  above the footer
                    701 to 1060 wide and under 387 high
     Stacked        portrait, or else under 550 wide and      below the table   between the two
                    under 439 high
     Side by side   any other                                 below the table   beside the table

   A media query can't use a variable, so these sizes are worked out by hand, from the footer's
   heights and `--room`. If one of those changes, change them wherever they appear below.

     387 = 187 + 200        The lowest window with room for the table above the tablet's footer.
     439 = 239 + 200        The same, above the phone's footer.
     527 = 239 + 201 + 87   The lowest that shows the phone's footer, the stacked panel (38dvh) and a
                            strip of the table (5.4rem) all at once.
     550 = 248 + 302        The narrowest that leaves the table 300 pixels beside the column (15.5rem).

   layout.tests fails if a footer's height changes, and tries windows on both sides of these sizes. */

:root {
  --font-size: 14px;
  --font-heading: Georgia, "Times New Roman", serif;
  --cream: #fbeed2;
  --espresso: #1f1611;

  /* The least height of the table and the panel. The page scrolls if that leaves too little. */
  --room: 200px;

  /* The width of the Stripes button with its margins, which words on the table keep out of. */
  --button-room: 7.25rem;

  --tight-figures: 0.74rem;
}

html, body { height: 100%; overflow: hidden; }
main { position: fixed; inset: 0; display: grid; overflow: hidden auto; scrollbar-width: thin; }

.flavor-egg { --flavor: #f6dfa4; }
.flavor-saffron { --flavor: #f4ab2a; }
.flavor-tomato { --flavor: #d9482b; }
.flavor-beet { --flavor: #a3245f; }
.flavor-spinach { --flavor: #5c9440; }
.flavor-ink { --flavor: #45445c; }

/* ## The table */

.table { position: relative; container-type: size; overflow: hidden; background: #62422a; }
canvas { position: absolute; inset: 0; width: 100%; height: 100%; touch-action: none; cursor: crosshair; }
canvas.over-plunger { cursor: e-resize; }
.table .alert { position: absolute; top: 45%; left: 50%; translate: -50% 0; }
.caption { position: absolute; translate: -50% -50%; font-family: var(--font-heading); font-style: italic; color: #4d453d; white-space: nowrap; pointer-events: none; }
.caption.upright { writing-mode: vertical-rl; }

.cursor, #keys { display: none; position: absolute; pointer-events: none; }
canvas:focus-visible { outline-offset: -2px; }
canvas:focus-visible ~ :is(.cursor, #keys) { display: block; }
.cursor { width: 12px; height: 12px; translate: -50% -50%; border: 2px solid #fff; border-radius: 50%; box-shadow: 0 0 0 2px #1c120b; }
#keys { right: 0.5rem; bottom: 0.5rem; margin: 0 0 0 0.5rem; padding: 0.2rem 0.6rem; border-radius: 0.4rem; color: var(--cream); background: var(--espresso); }

.table > header { position: absolute; top: 0.9rem; left: 1.25rem; right: var(--button-room); pointer-events: none; }
h1 { font-size: clamp(1.1rem, 2.1vw, 2rem); font-style: italic; font-weight: 400; color: var(--cream); text-shadow: 0 2px 8px #0009; }

.opens-panel { position: absolute; top: 0.5rem; right: 0.5rem; color: var(--cream); background: var(--espresso); }
.opens-panel[aria-expanded=true] { color: var(--primary-text); }

/* An upright window moves the title and the button, to keep them off the press and the ribbon. */
@media (orientation: portrait) {
  .table > header { top: 0.5rem; left: auto; right: 0.8rem; }
  .opens-panel { top: auto; bottom: 0.3rem; padding-inline: 0.5rem; }
  @container (orientation: portrait) { .opens-panel { inset: 0.3rem auto auto 0.3rem; } }
  @container (orientation: landscape) { #keys { right: var(--button-room); } }
  @container (width < 27rem) and (height < 13rem) { .table .alert { inset: auto var(--button-room) 0 0.5rem; translate: none; } }
}

/* A small table has no room for words beside the Stripes button. */
@media (orientation: landscape) {
  @container (width < 15rem) { .table > header { display: none; } }
  @container (width < 10rem) { canvas:focus-visible ~ #keys { display: none; } }
  @container (orientation: portrait) and (height < 17rem) { .caption, .table > header { display: none; } }
}

/* ## The panel */

#stripes { position: relative; overflow-y: auto; outline-offset: -2px; background: var(--espresso); border-bottom: 1px solid #fff2; }
#stripes > section { display: grid; grid-template-columns: minmax(0, 1fr); gap: 0.5rem; padding: 0.8rem 1rem; outline: none; }
#stripes > section + section { border-top: 1px solid #fff2; }
#stripes :is(h2, p, ol) { margin: 0; padding: 0; }
#stripes h2 { font: 1.2rem var(--font-heading); color: var(--cream); }
.order ol { display: grid; gap: 0.3rem; }
.order li { display: grid; grid-template-columns: auto 3fr 2fr auto; gap: 0.4rem; align-items: center; margin: 0; }
.weight { display: grid; grid-template-columns: auto minmax(0, 1fr); gap: 0.3rem 0.8rem; align-items: center; }
/* A refusal takes the same room as the hint, so a button below doesn't move as it's clicked. */
.weight p { grid-column: 1 / -1; min-height: 2lh; }
.work:not(.danger) { color: var(--muted-foreground); }
.courses { display: grid; grid-template-columns: repeat(auto-fill, minmax(13.5rem, 1fr)); gap: 0.8rem 1rem; }
.courses h3 { margin: 0 0 0.2rem; font-size: 0.95rem; }
.figures { font-size: 0.9rem; }
.figures :is(th, td) { height: auto; padding: 0.2rem 0.4rem; }
.figures .swatch { display: inline-block; width: 0.8em; height: 0.8em; margin-inline-end: 0.4em; }

/* ## The footer

   This is the full one. Each smaller one then keeps the changes of those before it. */

main > footer { display: grid; grid-template-columns: minmax(0, 1fr); gap: 0.6rem; padding: 0.7rem 1.25rem; background: var(--espresso); border-top: 1px solid #0008; }

/* The readouts keep one height, so that the table doesn't jump when their words change. */
.readouts { display: flex; gap: 1.5rem; align-items: center; height: 3.3rem; }
.words { flex: 1; }
.words small { color: var(--muted-foreground); }
footer p { margin: 0; }
[role=status] { font: 1.08rem/1.3 var(--font-heading); color: var(--cream); }
[role=status].danger { color: #ff9d85; }

.accounts, .accounts ul { display: flex; gap: 0.9rem; align-items: center; margin: 0; padding: 0; font-size: 0.78rem; font-variant-numeric: tabular-nums; }
.accounts p { display: grid; width: 7rem; color: var(--muted-foreground); }
.accounts p span { display: flex; justify-content: space-between; }
.accounts b { color: var(--cream); }
.accounts li { display: grid; gap: 2px; width: 6.4rem; margin: 0; line-height: 1.2; white-space: nowrap; }
.accounts small { font-size: 0.72rem; }
progress { appearance: none; width: 100%; height: 6px; background: #fff2; }
progress::-webkit-progress-bar { background: none; }
progress::-webkit-progress-value { background: var(--flavor); }
progress::-moz-progress-bar { background: var(--flavor); }

.controls { display: flex; flex-wrap: wrap; gap: 0.5rem 1rem; align-items: center; }
.controls select { width: auto; }
.group { display: flex; gap: 0.3rem; align-items: center; }
.plunger { margin-inline-start: auto; }
.plunger .primary { min-width: 7.6rem; }
.ghost[aria-pressed=true] { color: var(--primary-text); }
.options { gap: 0.7rem; }
.swatch { width: 1.65rem; height: 1.65rem; min-height: 0; padding: 0; border-radius: 50%; background: var(--flavor); box-shadow: inset 0 -2px 3px #0004; }
.swatch[aria-pressed=true] { box-shadow: 0 0 0 2px var(--espresso), 0 0 0 4px var(--cream); }
.nib { flex: none; width: var(--nib); height: var(--nib); border-radius: 50%; background: currentColor; }
.width-fine { --nib: 4px; }
.width-middling { --nib: 8px; }
.width-broad { --nib: 14px; }

/* Wide: the words get another line, and the plunger's buttons lose their labels. */
@media (max-width: 1500px) {
  .readouts { height: 4.4rem; }
  .plunger .roomy { display: none; }
}

/* In the narrower of those windows all the labels go, and so do the counts under the bars. */
@media (max-width: 1279px) {
  .roomy { display: none; }
  .accounts li { width: 3.4rem; }
  .accounts small { display: none; }
  [role=status] { font-size: 0.95rem; }
}

/* Tablet: the controls take fixed rows, so that choosing a tool doesn't resize the table. */
@media (max-width: 1060px) {
  .readouts { flex-direction: column; align-items: stretch; gap: 0.2rem; height: 4.8rem; }
  .options { order: 1; flex: 0 0 100%; height: 2.3rem; gap: 0.4rem; }
}

/* Phone: everything is smaller, and the plunger's buttons get a row. The column has this too. */
@media (max-width: 700px), (max-width: 1060px) and (height < 387px) {
  main > footer { gap: 0.4rem; padding: 0.5rem 0.6rem; }
  .readouts { height: 5.6rem; }
  [role=status] { font-size: 0.88rem; line-height: 1.15; }
  .words small { display: block; font-size: 0.72rem; line-height: 1.2; }
  .accounts, .accounts ul { flex: none; gap: 0.4rem; font-size: 0.68rem; }
  .accounts ul, .accounts li { flex: 1; width: auto; min-width: 0; }
  .accounts p { width: 5.8rem; line-height: 1.2; }
  .controls { gap: 0.4rem; }
  .controls :is(button, select) { min-height: 2.2rem; }
  .options .segmented button { min-width: 0; min-height: 1.8rem; padding-inline: 0.45rem; }
  .options .icon { width: 2.2rem; min-width: 0; }
  .options select { padding-inline: 0.4rem 1.6rem; font-size: 0.8rem; }
  .controls .swatch { width: 1.3rem; height: 1.3rem; min-height: 0; }
  .plunger { order: 2; flex: 0 0 100%; }
  .plunger .primary { flex: 1; }
  .figures :is(th, td) { padding-inline: 0.2rem; font-size: 0.8rem; }

  /* Pack's options are wider than the narrowest phones, so they scroll sideways. */
  @media (max-width: 400px) {
    .options { box-sizing: content-box; flex-basis: calc(100% + 0.6rem); margin: -4px -0.6rem -4px -4px; padding: 4px 0 4px 4px; overflow: auto hidden; scrollbar-width: thin; }
    .options > * { flex: none; }
    .plunger .primary { min-width: 0; }
  }

  /* A sheet's five columns of grams only fit here in smaller type. */
  @media (max-width: 350px) { .promise .figures :is(th, td) { font-size: var(--tight-figures); } }
}

/* ## The layouts */

/* Side by side, which the other two start from. The panel always leaves the table room for the button
   that closes it. */
main { grid-template: minmax(var(--room), 1fr) auto auto / minmax(0, 1fr) auto; }
main > footer { grid-area: 3 / 1 / auto / -1; }
#stripes { grid-area: 1 / 2; width: min(25rem, 100vw - 7rem); }

/* Stacked. The table gives up some of its room to the panel if all then fits without scrolling. */
@media (orientation: portrait), (width < 550px) and (height < 439px) {
  #stripes { grid-area: 2 / 1; width: auto; height: max(38dvh, var(--room)); }
  @media (height >= 527px) { main:has(#stripes) { grid-template-rows: minmax(5.4rem, 1fr) auto auto; } }
}

/* Column. At these heights the footer would crowd the table, as on a phone that's held sideways. So
   it scrolls beside the table, and its first row shows under the panel if that's open. */
@media (550px <= width <= 700px) and (height < 439px), (700px < width <= 1060px) and (height < 387px) {
  main { grid-template: auto 1fr / minmax(0, 1fr) 15.5rem; }
  main:has(#stripes) { grid-template-columns: minmax(0, 1fr) clamp(21rem, 100vw - 27rem, 25rem); }
  .table { grid-area: 1 / 1 / -1; position: sticky; top: 0; height: 100dvh; }
  #stripes { width: auto; height: max(100dvh - 3.5rem, var(--room)); }
  .promise .figures :is(th, td) { font-size: var(--tight-figures); }
  main > footer { grid-area: 2 / 2; align-content: start; }
  .readouts { order: 1; height: auto; gap: 0.5rem; }
  .accounts { flex-wrap: wrap; }
  .accounts ul { flex-basis: 100%; display: grid; grid-template-columns: repeat(3, 1fr); }
  .controls > .segmented { flex: 1 1 0; min-width: 0; }
  .controls > .segmented button { flex: 1; min-width: 0; padding-inline: 0; }
  .options { flex-wrap: wrap; height: auto; min-height: 4rem; }
  .plunger { flex-wrap: wrap; justify-content: space-between; }
}

/* ## Paper */

/* The sheet is printed by itself. Six courses of 16 layers fit on a page of A4 or Letter. */
@media print {
  :is(html, body):has(.loading-sheet) { height: auto; overflow: visible; }
  main:has(.loading-sheet) { position: static; display: block; overflow: visible; }
  :is(main, #stripes):has(.loading-sheet) > :not(#stripes, .loading-sheet), .loading-sheet button { display: none; }
  main #stripes:has(.loading-sheet) { width: auto; height: auto; overflow: visible; background: none; border: 0; outline: none; }
  #stripes > section.loading-sheet { padding: 0; border: 0; }
  #stripes .loading-sheet * { color: #000; }
  .courses { grid-template-columns: repeat(3, minmax(0, 1fr)); }
  .figures :is(th, td) { padding-block: 0; font-size: 0.8rem; line-height: 1.25; }
  .figures .swatch { print-color-adjust: exact; }
}
