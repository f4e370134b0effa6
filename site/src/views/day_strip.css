.strip { display: grid; grid-template-columns: repeat(8, minmax(0, 1fr)); gap: 0.4rem 0.6rem }
.pages { display: flex; align-items: center; gap: 0.5rem }
.pages select { width: auto; min-width: 0 }
.days { display: grid; grid-auto-flow: column; grid-auto-columns: minmax(0, 1fr) }
small { display: block; padding-left: 2px; color: var(--muted-foreground); font-size: 0.75rem }

.day {
  position: relative;
  display: flex;
  flex-direction: column-reverse;
  align-items: stretch;
  gap: 0;
  height: 4rem;
  padding: 2px;
  border-radius: 4px;
}

.day:hover { background: var(--secondary) }
.day:has(:checked) { box-shadow: 0 0 0 2px var(--foreground) }
.day:has(:focus-visible) { outline: 2px solid var(--ring); outline-offset: 3px }
.day input { position: absolute; z-index: 1; inset: 0; width: 100%; height: 100%; margin: 0; opacity: 0; cursor: pointer }
.day span { background: var(--tone) }
.left-out span { filter: grayscale(1); opacity: 0.3 }

@media (max-width: 40rem) {
  .strip { grid-template-columns: repeat(4, minmax(0, 1fr)) }
  .strip:has(.day:nth-child(7)) { grid-template-columns: repeat(2, minmax(0, 1fr)) }
  .day { height: 2.8rem }
}
