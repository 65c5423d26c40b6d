@import "stet/look";
@palette { color: #f2a03c; gray: cool }

/* The parts come first, as a large window shows them. All that depends on the window's size is at
   the end, under "Smaller windows". */

html, body { height: 100%; overflow: hidden; background: #101c3c; }
canvas { position: fixed; inset: 0; width: 100%; height: 100%; touch-action: none; cursor: crosshair; }
dialog { background: #16244a; }

main {
  /* These two have to match `share_above_ground` in src/draw/camera.stet. */
  --ground-line: 70%;
  --below-ground: 30vh;

  --report-width: 16.5rem;
  --ledger-width: 12rem;
  --below-report: 12rem;  /* This clears the report at its tallest. */

  /* The row that stands on the toolbar has the hint, or else Undo and a toast. */
  --above-toolbar: 0.5rem;
  --row-margin: 0.5rem;
  --toast-room: 30.5rem;  /* The longest toast fits in this on one line. */
  --undo-width: 4.75rem;
  --undo-room: calc(var(--undo-width) + 0.25rem);

  /* How far that row's ends are from the window's sides. The toast's room is in the middle, with
     Undo to its west, and in a narrow window each end stops at the margin. */
  --row-west: max(var(--row-margin), 50vw - var(--toast-room) / 2 - var(--undo-room));
  --row-east: max(var(--row-margin), 50vw - var(--toast-room) / 2);
}

/* Panels */

.panel {
  position: fixed;
  margin: 0;
  padding: 0.6rem 0.9rem;
  border-radius: 0.8rem;
  background: rgb(16 28 60 / 0.86);
  color: #f2f5fc;
  font-size: 0.85rem;
  font-variant-numeric: tabular-nums;
  user-select: none;
}
.panel p, .panel dd { margin: 0; }
.aside, .counts dt { color: #b4c3e4; }

.notice { top: 40%; left: 50%; translate: -50%; }

/* The report and the counts */

.report, .counts { top: 0.75rem; background: rgb(16 28 60 / 0.62); pointer-events: none; }

.report { left: 0.75rem; width: var(--report-width); }
.report header { display: flex; justify-content: space-between; align-items: baseline; }
.report h2 { margin: 0; font-size: 1.25em; color: #8df0b4; }
.report h2.closed { color: #ff9c8e; }
.report progress { display: block; width: 100%; height: 0.3rem; margin-block: 0.35rem; }
.report progress, .report progress::-webkit-progress-bar { background: rgb(255 255 255 / 0.15); }
.report .weather, .report .ending:not(:empty) { margin-top: 0.4rem; }
.report .ending { color: #ffd08a; }

.counts { right: 0.75rem; width: var(--ledger-width); }
.counts dl { display: block; margin: 0; }
.counts .slats { margin-top: 0.6em; }
.counts dt { font-size: inherit; }
.counts div { display: flex; justify-content: space-between; }
.ledger div:last-child { margin-top: 0.2rem; padding-top: 0.2rem; border-top: 1px solid #b4c3e4; }

/* A cut's list */

.stripes { left: 0.75rem; top: calc(var(--ground-line) + 1rem); width: 16.5rem; }
.stripes header { display: flex; justify-content: space-between; align-items: center; }
.stripes h2 { margin: 0; font-size: 1em; }
.stripes ol { max-height: calc(var(--below-ground) - 5rem); margin: 0; padding: 0; overflow-y: auto; }
.stripes li { display: flex; align-items: center; gap: 0.5em; margin: 0; }
.swatch { width: 1.2em; height: 0.7em; border-radius: 2px; }

/* The arrows at the edges */

.panel.edge { top: 56%; width: 2.75rem; height: 2.75rem; min-height: 0; padding: 0; color: #ffd08a; }
.edge svg { width: 1.5rem; height: 1.5rem; }
.edge-west { left: 0.25rem; }
.edge-east { right: 0.25rem; }

/* The toolbar */

.toolbar {
  inset: auto 0.5rem 0.75rem;
  width: fit-content;
  margin-inline: auto;
  display: flex;
  flex-wrap: wrap;
  justify-content: center;
  align-items: center;
  gap: 0.5rem 0.75rem;
  anchor-name: --toolbar;
}
.toolbar label { width: 7rem; gap: 0; }
.toolbar label span { display: flex; justify-content: space-between; }
.toolbar output { color: #ffd08a; }
.toolbar .segmented { background: rgb(255 255 255 / 0.1); }
.toolbar button { color: inherit; }
.toolbar button[aria-pressed="true"] { background: #f2a03c; color: #101c3c; }

/* It has room to spare, so that a slider doesn't move under the finger as the price changes. */
.stock { flex: none; min-width: 9em; font-size: min(1em, 0.75rem); line-height: 1.2; white-space: nowrap; }
.in-hand { color: #ffd08a; }
.buttons { display: flex; gap: 0.15rem; }

/* The row on the toolbar: the hint, toasts and Undo */

.hint {
  position: absolute;
  bottom: calc(100% + var(--above-toolbar));
  padding: 0.35em 1em;
  border-radius: 1em;
  background: #fff6e4;
  box-shadow: 0 1px 6px rgb(16 28 60 / 0.3);
  color: #101c3c;
  font-size: 1.1em;
  text-align: center;
  pointer-events: none;
}

/* A toast takes the hint's place, where it hides neither the road nor the stock of slats. */
.toasts {
  --toasts-inset: auto var(--east, 0) 3.5rem var(--west, 0);
  width: fit-content;
  max-width: calc(100% - 1rem);
  margin: 0 auto var(--above-toolbar);
}
@supports (anchor-name: --toolbar) {
  .toasts { --toasts-inset: auto var(--east, 0) anchor(--toolbar top, 1rem) var(--west, 0); }
}
.toast { margin: 0; padding-block: 0; min-height: 1.9rem; font-size: 0.85rem; }
.toast ~ .toast { display: none; }

/* Undo is outside the toolbar's own rows, so that no control moves as it comes and goes. */
.toolbar .undo {
  position: absolute;
  bottom: calc(100% + var(--above-toolbar));
  left: calc(50% - 50vw + var(--row-west));
  width: var(--undo-width);
  height: 2.75rem;
  padding: 0;
  gap: 0.25rem;
  border: 0;
  border-radius: 0.8rem;
  background: #f2a03c;
  box-shadow: 0 1px 6px rgb(16 28 60 / 0.3);
  color: #101c3c;
}
main:has(.undo) .toasts {
  --west: calc(var(--row-west) + var(--undo-room));
  --east: var(--row-east);
  max-width: calc(100% - var(--west) - var(--east));
}

/* Smaller windows

   A window gets the first row that fits it. Sizes are in rem, which is usually 16 pixels, and each
   includes its upper limit.

   Width     Height    Text     Toolbar    A cut's list       Arrows
   to 34     any       small    usual*     under the report   in the sky
   to 78     to 30     small    one row    beside the report  below the ground
   to 48     to 40     small    one row*   beside the report  in the sky
   to 48     any       usual    usual*     under the report   in the sky
   to 78     any       usual    usual*     beside the report  in the sky
   any       to 30     small    one row    below the ground   in the sky
   any       any       usual    usual      below the ground   in the sky

   * If the window is upright and under 50 high, the toolbar is tight instead.

   Each column has its own queries below, and no window matches two of one column's. */

/* Small text. */
@media (width <= 34rem), (height <= 30rem), (width <= 48rem) and (height <= 40rem) {
  main {
    --report-width: min(13.5rem, 54vw);
    --ledger-width: min(9.5rem, 37vw);
    --below-report: 10.5rem;
  }
  .panel { padding: 0.45rem 0.6rem; font-size: 0.7rem; }
  .counts { line-height: 1.2; }
  .toast { font-size: 0.77rem; }
  .toolbar label { width: 6rem; font-size: inherit; }
}

/* A tight toolbar, which leaves room below the ground's line for two rows of controls and Undo. */
@media (orientation: portrait) and (height < 50rem) {
  main { --above-toolbar: 0.25rem; }
  .toolbar { inset: auto 0.25rem 0.25rem; padding: 0.2rem 0.4rem; gap: 0.1rem 0.5rem; }
  .hint, .toast { line-height: 1.2; }

  /* In the narrowest, the sliders give way so that both stay beside the tools. */
  @media (width <= 34rem) {
    .toolbar label { flex: 1 1 4.5rem; min-width: 0; max-width: 6rem; }
  }
}

/* A toolbar of one row, since just that and the hint fit below the ground's line. */
@media (34rem < width) and (height <= 30rem),
  (orientation: landscape) and (34rem < width <= 48rem) and (height <= 40rem) {
  main { --above-toolbar: 0.25rem; }
  .toolbar {
    inset: auto 0.25rem 0.25rem;
    max-width: calc(100% - 0.5rem);
    padding: 0.2rem 0.4rem;
    flex-wrap: nowrap;
    gap: 0.5rem;
  }
  .toolbar label { min-width: 0; }
  .toolbar label span { justify-content: start; gap: 0.5em; }
  .toolbar .segmented, .buttons { flex: none; }

  /* In the lowest, it drops to the window's edge, so that Undo can be a finger high. */
  @media (height <= 22.5rem) {
    main { --above-toolbar: 0.05rem; }
    .toolbar { bottom: 0; padding-block: 0.1rem; }
  }

  /* In the narrowest, the tools give up their icons to make room for the stock. */
  @media (width <= 40rem) {
    .toolbar { gap: 0.4rem; }
    .toolbar .segmented svg { display: none; }
  }
}

/* A cut's list beside the report. There's no room beside the toolbar, and under the report it would
   hide the drifts. */
@media (48rem < width <= 78rem), (34rem < width <= 48rem) and (height <= 40rem) {
  .stripes {
    top: 0.75rem;
    left: calc(var(--report-width) + 1.25rem);
    max-width: calc(100vw - var(--report-width) - var(--ledger-width) - 2.5rem);
  }
  .stripes ol { max-height: calc(40vh - 4.5rem); }
}

/* A cut's list under the report, where there's no room beside that either. */
@media (width <= 34rem), (width <= 48rem) and (40rem < height) {
  .stripes { top: var(--below-report); }
}

/* Arrows below the ground's line, where there's no sky to spare. Undo and the toast keep clear. */
@media (34rem < width <= 78rem) and (height <= 30rem) {
  main { --row-margin: 3.25rem; }
  .panel.edge { top: calc(var(--ground-line) + 0.3rem); height: 2rem; }
}
