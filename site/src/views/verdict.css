p, dl, dd, h2 { margin: 0 }

.rate strong {
  color: var(--tone);
  font-size: 3.4rem;
  font-weight: 800;
  letter-spacing: -0.03em;
  line-height: 1.1;
}

.rate .long { font-size: 2rem }

#workings, .nothing { color: var(--muted-foreground); font-size: 0.87rem }

.unbroken { white-space: nowrap }

.bar { display: flex; height: 1.1rem; margin-bottom: 0.6rem; overflow: hidden; border-radius: 4px }
.bar span { flex-basis: 0; background: var(--tone); transition: flex-grow 0.25s }

dl { display: grid; gap: 0.15rem; font-size: 0.93rem }
dl div { display: flex; justify-content: space-between }
dt { display: flex; align-items: center; gap: 0.5rem; color: inherit; font: inherit }

/* This hangs in the gap below the times, so that the fee doesn't jump as it comes and goes. */
.rounding { height: 0; color: var(--muted-foreground); font-size: 0.78rem; line-height: 1.1; text-align: end }

/* The fee is drawn as the kind of tag that's wired to a finished job. */
.ticket {
  position: relative;
  display: grid;
  gap: 0.3rem;
  padding: 0.9rem 1rem;
  color: #2b1d05;
  background: #ffcf70;
  font-size: 0.9rem;
  color-scheme: light;
  border-radius: 6px;
  clip-path: polygon(0 0, calc(100% - 1.2rem) 0, 100% 1.2rem, 100% 100%, 0 100%);
}

.ticket::after {
  content: "";
  position: absolute;
  top: 2.6rem;
  right: 1.1rem;
  width: 0.8rem;
  height: 0.8rem;
  border: 4px solid #e0a63a;
  border-radius: 50%;
  background: var(--steel);
}

.ticket h2 { color: inherit; font-size: 0.93rem; font-weight: 700 }
.ticket strong { font-size: 2.2rem; font-weight: 800; letter-spacing: -0.02em; line-height: 1.1 }
