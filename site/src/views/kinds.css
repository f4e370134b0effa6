.tiles { display: grid; grid-template-columns: repeat(6, minmax(0, 1fr)); gap: 0.4rem }

.tile {
  display: grid;
  grid-template: 1fr auto auto / minmax(0, 1fr);
  place-items: end center;
  gap: 0.4rem;
  padding: 0.55rem 0.2rem;
  border-radius: 8px;
  text-align: center;
}

.tile:hover { background: var(--secondary) }
.tile[aria-pressed="true"] { background: color-mix(in srgb, var(--torch) 20%, transparent) }
.left-out .dial { filter: grayscale(1); opacity: 0.6 }

.name { font-size: 0.93rem; font-weight: 600; overflow-wrap: anywhere }
.detail { color: var(--muted-foreground); font-size: 0.83rem }
.dial { display: grid; place-items: center }
.dial > * { grid-area: 1 / 1 }
.hourly { color: var(--tone); font-size: 1.1rem; font-weight: 800 }
.hourly.long { font-size: 0.7rem }

svg { width: 6.4rem; height: 6.4rem; rotate: -90deg }
circle { fill: none; stroke: var(--tone, var(--border)); stroke-width: 12; transition: stroke-dasharray 0.25s, stroke-dashoffset 0.25s }

@media (max-width: 74rem) {
  .tiles { grid-template-columns: repeat(3, minmax(0, 1fr)) }
}

@media (max-width: 30rem) {
  .tiles { grid-template-columns: repeat(2, minmax(0, 1fr)) }
}
