@import "stet/look";

@palette { color: #d9560b; gray: warm }

:root {
  --radius: 8px;
  --font-size: 15px;
  --steel: #1d2229;
  --paper: light-dark(#f4f1ec, #151413);

  /* These say where time went. */
  --torch: light-dark(#f5a623, #ffb93e);
  --travel: light-dark(#4f7fb3, #6c9fd6);
  --supplies: light-dark(#8fc1d9, #b3dcee);
  --returns: light-dark(#b0559b, #d886c4);

  /* These say whether the target was met. */
  --met: light-dark(#13857a, #3fc1b0);
  --short: light-dark(#cf5316, #f58549);
}

body { background: var(--paper); font-variant-numeric: tabular-nums }

.dashboard { display: grid; grid-template-columns: 22rem minmax(0, 1fr); min-height: 100dvh }

.dashboard > main {
  display: grid;
  grid-template-columns: repeat(2, minmax(0, 1fr));
  align-content: start;
  gap: 1rem;
  box-sizing: border-box;
  width: 100%;
  max-width: 84rem;
  margin-inline: auto;
  padding: 1rem 1.25rem 3rem;
}

.whole-row { grid-column: 1 / -1 }

.halves {
  display: grid;
  grid-template-columns: repeat(auto-fit, minmax(min(25rem, 100%), 1fr));
  align-items: start;
  gap: 1rem 1.5rem;
}

.torch { --tone: var(--torch) }
.travel { --tone: var(--travel) }
.supplies { --tone: var(--supplies) }
.returns { --tone: var(--returns) }
.met { --tone: var(--met) }
.short { --tone: var(--short) }

/* A day's stops have a color each. */
.stop-0 { --tone: light-dark(#2f6bb3, #79aef0) }
.stop-1 { --tone: light-dark(#a86400, #f0b14e) }
.stop-2 { --tone: light-dark(#7a4fbf, #b99af0) }
.stop-3 { --tone: light-dark(#3d7d2c, #8fce78) }
.stop-4 { --tone: light-dark(#bd3a62, #f28cab) }

.letter {
  display: inline-grid;
  flex: none;
  place-items: center;
  width: 1.4rem;
  height: 1.4rem;
  border-radius: 50%;
  color: light-dark(#fff, #111);
  background: var(--tone);
  font-size: 0.8rem;
  font-weight: 700;
}

.swatch {
  display: inline-block;
  flex: none;
  width: 0.7rem;
  height: 0.7rem;
  border-radius: 3px;
  background: var(--tone);
}

@media (max-width: 74rem) {
  .dashboard > main { grid-template-columns: minmax(0, 1fr) }
}

@media (max-width: 52rem) {
  .dashboard { grid-template-columns: minmax(0, 1fr) }
  .dashboard > main { padding: 1rem 0.6rem 5rem }

  /* These keep toasts, and whatever has the focus, clear of the bar at the bottom. */
  .toasts { --toasts-inset: auto 0.6rem 4.2rem auto }
  html { scroll-padding-bottom: 6rem }
}

@media (prefers-reduced-motion: reduce) {
  * { transition: none !important }
}
