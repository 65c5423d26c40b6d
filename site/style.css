@import "stet/look";
@palette { color: #f2a03c; gray: cool }

html, body { height: 100%; overflow: hidden; background: #101c3c; }
canvas { position: fixed; inset: 0; width: 100%; height: 100%; touch-action: none; cursor: crosshair; }

.panel {
  position: fixed;
  margin: 0;
  padding: 0.6rem 0.9rem;
  border-radius: 0.8rem;
  background: rgb(16 28 60 / 0.86);
  color: #f2f5fc;
  font-size: 0.85rem;
  font-variant-numeric: tabular-nums;
  user-select: none;
}

dialog { background: #16244a; }

.notice { top: 40%; left: 50%; translate: -50%; }

.toolbar {
  inset: auto 0.5rem 0.75rem;
  width: fit-content;
  margin-inline: auto;
  display: flex;
  flex-wrap: wrap;
  justify-content: center;
  align-items: center;
  gap: 0.5rem 0.75rem;
  anchor-name: --toolbar;
}
.toolbar label { width: 7rem; gap: 0; }
.toolbar label span { display: flex; justify-content: space-between; }
.toolbar output { color: #ffd08a; }
.toolbar .segmented { background: rgb(255 255 255 / 0.1); }
.toolbar button { color: inherit; }
.toolbar button[aria-pressed="true"] { background: #f2a03c; color: #101c3c; }

/* It has room to spare, so that a slider doesn't move under the finger as the price changes. */
.stock { flex: none; min-width: 9em; font-size: min(1em, 0.75rem); line-height: 1.2; white-space: nowrap; }
.in-hand { color: #ffd08a; }
.buttons { display: flex; gap: 0.15rem; }

.hint {
  position: absolute;
  bottom: calc(100% + var(--above-toolbar));
  padding: 0.35em 1em;
  border-radius: 1em;
  background: #fff6e4;
  box-shadow: 0 1px 6px rgb(16 28 60 / 0.3);
  color: #101c3c;
  font-size: 1.1em;
  text-align: center;
  pointer-events: none;
}

/* The latest toast takes the hint's place, where it hides neither the road nor the stock of slats. */
.toasts {
  --toasts-inset: auto var(--east, 0) 3.5rem var(--west, 0);
  width: fit-content;
  max-width: calc(100% - 1rem);
  margin: 0 auto var(--above-toolbar);
}
@supports (anchor-name: --toolbar) {
  .toasts { --toasts-inset: auto var(--east, 0) anchor(--toolbar top, 1rem) var(--west, 0); }
}
.toast { margin: 0; padding-block: 0; min-height: 1.9rem; font-size: 0.85rem; }
.toast ~ .toast { display: none; }

/* Undo stands at the west end of the toasts' row, which makes room for it. It's outside the toolbar's
   own rows, so that no control moves as it comes and goes. */
main {
  --undo-width: 4.75rem;
  --row-margin: 0.5rem;
  --row-inset: max(var(--row-margin), 50vw - 20.25rem);
}
.toolbar .undo {
  position: absolute;
  bottom: calc(100% + var(--above-toolbar));
  left: calc(50% - 50vw + var(--row-inset));
  width: var(--undo-width);
  height: 2.75rem;
  padding: 0;
  gap: 0.25rem;
  border: 0;
  border-radius: 0.8rem;
  background: #f2a03c;
  box-shadow: 0 1px 6px rgb(16 28 60 / 0.3);
  color: #101c3c;
}
main:has(.undo) .toasts {
  --west: calc(var(--row-inset) + var(--undo-width) + 0.25rem);
  --east: max(var(--row-margin), 50vw - 15.25rem);
  max-width: calc(100% - var(--west) - var(--east));
}

.panel p, .panel dd { margin: 0; }
.aside, .counts dt { color: #b4c3e4; }

main { --report-width: 16.5rem; --ledger-width: 12rem; --above-toolbar: 0.5rem; }
.report, .counts { top: 0.75rem; background: rgb(16 28 60 / 0.62); pointer-events: none; }

.report { left: 0.75rem; width: var(--report-width); }
.report header { display: flex; justify-content: space-between; align-items: baseline; }
.report h2 { margin: 0; font-size: 1.25em; color: #8df0b4; }
.report h2.closed { color: #ff9c8e; }
.report progress { display: block; width: 100%; height: 0.3rem; margin-block: 0.35rem; }
.report progress, .report progress::-webkit-progress-bar { background: rgb(255 255 255 / 0.15); }
.report .weather, .report .ending:not(:empty) { margin-top: 0.4rem; }
.report .ending { color: #ffd08a; }

.counts { right: 0.75rem; width: var(--ledger-width); }
.counts dl { display: block; margin: 0; }
.counts .slats { margin-top: 0.6em; }
.counts dt { font-size: inherit; }
.counts div { display: flex; justify-content: space-between; }
.ledger div:last-child { margin-top: 0.2rem; padding-top: 0.2rem; border-top: 1px solid #b4c3e4; }

.stripes { left: 0.75rem; top: calc(70% + 1rem); width: 16.5rem; }
.stripes header { display: flex; justify-content: space-between; align-items: center; }
.stripes h2 { margin: 0; font-size: 1em; }
.stripes ol { max-height: calc(30vh - 5rem); margin: 0; padding: 0; overflow-y: auto; }
.stripes li { display: flex; align-items: center; gap: 0.5em; margin: 0; }
.swatch { width: 1.2em; height: 0.7em; border-radius: 2px; }

.panel.edge { top: 56%; width: 2.75rem; height: 2.75rem; min-height: 0; padding: 0; color: #ffd08a; }
.edge svg { width: 1.5rem; height: 1.5rem; }
.edge-west { left: 0.25rem; }
.edge-east { right: 0.25rem; }

/* In a low window there's no sky to spare, so the edges' marks go below the ground's line. */
@media (34rem < width <= 78rem) and (max-height: 30rem) {
  .panel.edge { top: calc(70% + 0.3rem); height: 2rem; }
  main { --row-margin: 3.25rem; }
}

/* Where there's no room beside the toolbar, the stripes go under the road's report at its tallest. */
@media (max-width: 78rem) {
  .stripes { top: 12rem; }
}

@media (max-width: 34rem), (max-height: 30rem), (max-width: 48rem) and (max-height: 40rem) {
  .panel { padding: 0.45rem 0.6rem; font-size: 0.7rem; }
  main { --report-width: min(13.5rem, 54vw); --ledger-width: min(9.5rem, 37vw); }
  .counts { line-height: 1.2; }
  .toast { font-size: 0.77rem; }
  .toolbar label { width: 6rem; font-size: inherit; }
}

@media (max-width: 34rem) {
  .stripes { top: 10.5rem; }
}

/* A short upright window has room below the ground's line for two tight rows of controls, and Undo. */
@media (orientation: portrait) and (height < 50rem) {
  .toolbar { inset: auto 0.25rem 0.25rem; padding: 0.2rem 0.4rem; gap: 0.1rem 0.5rem; }
  .hint, .toast { line-height: 1.2; }
  main { --above-toolbar: 0.25rem; }
}

/* On the narrowest of those, the sliders give way so that both stay beside the tools. */
@media (orientation: portrait) and (height < 50rem) and (width <= 34rem) {
  .toolbar label { flex: 1 1 4.5rem; min-width: 0; max-width: 6rem; }
}

/* A low window has room for just one row of controls and the hint, below the ground's line. */
@media (34rem < width) and (max-height: 30rem),
  (orientation: landscape) and (34rem < width <= 48rem) and (max-height: 40rem) {
  .toolbar {
    inset: auto 0.25rem 0.25rem;
    max-width: calc(100% - 0.5rem);
    padding: 0.2rem 0.4rem;
    flex-wrap: nowrap;
    gap: 0.5rem;
  }
  .toolbar label { min-width: 0; }
  .toolbar label span { justify-content: start; gap: 0.5em; }
  .toolbar .segmented, .buttons { flex: none; }
  main { --above-toolbar: 0.25rem; }
}

/* In the lowest, the toolbar drops to the window's edge, so that Undo can be a finger high. */
@media (34rem < width) and (max-height: 22.5rem) {
  .toolbar { bottom: 0; padding-block: 0.1rem; }
  main { --above-toolbar: 0.05rem; }
}

/* On the narrowest of those low windows, the tools give up their icons to make room for the stock. */
@media (orientation: landscape) and (34rem < width <= 40rem) and (max-height: 40rem) {
  .toolbar { gap: 0.4rem; }
  .toolbar .segmented svg { display: none; }
}

/* In a window that's on its side, the stripes would hide the drifts, so they go beside the report. */
@media (48rem < width <= 78rem), (34rem < width <= 48rem) and (max-height: 40rem) {
  .stripes {
    top: 0.75rem;
    left: calc(var(--report-width) + 1.25rem);
    max-width: calc(100vw - var(--report-width) - var(--ledger-width) - 2.5rem);
  }
  .stripes ol { max-height: calc(40vh - 4.5rem); }
}
