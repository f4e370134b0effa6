.orders {
  display: grid;
  grid-template-columns: repeat(auto-fit, minmax(min(25rem, 100%), 1fr));
  gap: 1rem 1.5rem;
  padding-top: 0.9rem;
  border-top: 1px solid var(--border);
}

h4 { margin: 0; font-size: 1rem; font-weight: 700 }
p { margin: 0.15rem 0 0.7rem; color: var(--muted-foreground); font-size: 0.87rem }
ol { display: grid; gap: 0.3rem; margin: 0; padding: 0; list-style: none; font-size: 0.93rem }
li { display: flex; align-items: center; gap: 0.5rem; margin: 0 }
.name { overflow-wrap: anywhere }
li strong { margin-left: auto; white-space: nowrap }

.chart { display: grid; grid-template: 10rem auto / minmax(0, 1fr) 3.4rem; align-content: start; gap: 0.3rem 1rem; padding-top: 0.3rem }
.chart input { width: 100%; margin: 0 }
small { align-self: center; font-size: 0.8rem; font-weight: 700; text-align: center }

.every { display: flex; gap: 2px; touch-action: pan-y; cursor: crosshair }
.every.crowded { gap: 0 }
.every .pile { flex: 1; opacity: 0.55 }
.every .current { z-index: 1; opacity: 1; box-shadow: 0 0 0 2px var(--foreground) }

.pile { display: flex; flex-direction: column; overflow: hidden }
.pile span { flex-basis: 0; background: var(--tone) }
.average { border-radius: 4px }
