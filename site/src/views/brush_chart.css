/* The slider's thumbs point at the chart's edges, so the chart is narrower by one on each side. */
.chart { margin: 1.7rem 16px -0.6rem }

.plot {
  position: relative;
  display: flex;
  height: 11.5rem;
  border-bottom: 1px solid var(--input);
  outline: none;
  cursor: col-resize;
  touch-action: pan-y;
  user-select: none;
  contain: layout size;
}

.column { position: relative; flex: 1 }

/* A column reaches up behind its figure, which can be dragged across too. */
.column::before { content: ""; position: absolute; inset: -1.7rem 0 0; transition: background 0.15s }
.column:hover::before { background: color-mix(in srgb, var(--foreground) 4%, transparent) }
.column.brushed::before { background: color-mix(in srgb, var(--torch) 17%, transparent) }

.figure {
  position: absolute;
  inset: -1.55rem 0 auto;
  color: var(--tone, var(--muted-foreground));
  font-size: 0.93rem;
  font-weight: 700;
  text-align: center;
}

.bar {
  position: absolute;
  inset-inline: 2px;
  box-sizing: border-box;
  border-top: 2px solid var(--tone);
  background: color-mix(in srgb, var(--tone) 22%, transparent);
  transition: height 0.25s, bottom 0.25s;
}

.dot {
  position: absolute;
  width: 6px;
  height: 6px;
  margin: -3px;
  border-radius: 50%;
  background: color-mix(in srgb, var(--tone) 80%, transparent);
  transition: bottom 0.25s;
}

.dot.left-out { background: color-mix(in srgb, var(--input) 60%, transparent) }
.dot:hover { z-index: 1; scale: 1.7; background: var(--tone) }

/* A year's dots would hide the bars, and take too long to slide. */
.crowded .dot { width: 4px; height: 4px; margin: -2px; transition: none }

.left-out .bar { --tone: var(--input); opacity: 0.6 }
.left-out .figure { color: var(--muted-foreground); font-weight: 400 }

.guide { position: absolute; inset-inline: 0; pointer-events: none }
.target { border-top: 1px dashed var(--foreground) }
.zero { border-top: 1px solid var(--input) }
.guide span { position: absolute; bottom: 0; font-size: 0.73rem; font-weight: 600 }
.crowded .guide span { z-index: 1; background: var(--card) }
.high span { top: 0; bottom: auto }
.zero span { right: 0 }

.marks { display: flex; justify-content: space-between; color: var(--muted-foreground); font-size: 0.8rem }
.marks span { display: flex; justify-content: center; width: 0 }
.unit { margin: -0.7rem 0 -0.3rem; color: var(--muted-foreground); font-size: 0.8rem; text-align: center }

@media (max-width: 30rem) {
  .figure { font-size: 3.2vw }
}
