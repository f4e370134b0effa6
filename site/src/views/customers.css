.ranking { margin: -0.4rem -0.4rem 0 }

.rank, .headings {
  display: grid;
  grid-template-columns: 7.6rem 1.9rem minmax(0, 1fr) 3.6rem 3.1rem;
  align-items: center;
  gap: 0.5rem;
  box-sizing: border-box;
  width: 100%;
  padding: 0.13rem 0.4rem;
  border-radius: 5px;
  font-size: 0.93rem;
  text-align: end;
  white-space: nowrap;
}

.headings { color: var(--muted-foreground); font-size: 0.8rem }
.rank:hover { background: var(--secondary) }
.rank[aria-pressed="true"] { background: color-mix(in srgb, var(--torch) 22%, transparent) }
.name { text-align: start }
.count, .fee { color: var(--muted-foreground) }
.hourly { font-weight: 700 }

.track { position: relative; height: 0.85rem }
.bar { position: absolute; inset-block: 0; border-radius: 2px; background: var(--tone); transition: width 0.25s, left 0.25s }
.target { position: absolute; inset-block: -0.38rem; border-left: 1px dashed var(--foreground) }
.left-out .bar { --tone: var(--input); opacity: 0.55 }

@media (max-width: 30rem) {
  .rank, .headings { gap: 0.1rem 0.5rem; padding-block: 0.3rem }
  .track { grid-area: 2 / 1 / auto / -1; height: 0.5rem }
  .hourly { grid-column: 4 }
  .target { inset-block: -0.15rem }
}

@media (max-width: 22rem) {
  .rank, .headings { grid-template-columns: 6.8rem 1.7rem minmax(0, 1fr) 3.3rem 3rem; column-gap: 0.3rem; font-size: 0.8rem }
}
