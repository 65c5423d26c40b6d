@import "stet/look";
@palette { color: #f2a03c; gray: cool }

html, body { height: 100%; overflow: hidden; background: #101c3c; }
canvas { position: fixed; inset: 0; width: 100%; height: 100%; touch-action: none; cursor: crosshair; }

.panel {
  position: fixed;
  margin: 0;
  padding: 0.6rem 0.9rem;
  border-radius: 0.8rem;
  background: rgb(16 28 60 / 0.86);
  color: #f2f5fc;
  font-size: 0.85rem;
  font-variant-numeric: tabular-nums;
  user-select: none;
}

.notice { top: 40%; left: 50%; translate: -50%; }

.toolbar {
  inset: auto 0.5rem 0.75rem;
  width: fit-content;
  margin-inline: auto;
  display: flex;
  flex-wrap: wrap;
  justify-content: center;
  align-items: center;
  gap: 0.5rem 1.1rem;
}
.toolbar label { width: 7.5rem; gap: 0; }
.toolbar label span { display: flex; justify-content: space-between; }
.toolbar output { color: #ffd08a; }
