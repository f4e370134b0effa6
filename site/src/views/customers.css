/* The names' column is as wide as the longest, up to a point, and large figures widen theirs. */
.ranking {
  display: grid;
  grid-template-columns: fit-content(11.5rem) minmax(1.9rem, max-content) minmax(1rem, 1fr) minmax(4rem, max-content) minmax(3.6rem, max-content);
  column-gap: 0.5rem;
  margin: -0.4rem -0.4rem 0;
}

.rank, .headings {
  display: grid;
  grid-column: 1 / -1;
  grid-template-columns: subgrid;
  align-items: center;
  column-gap: inherit;
  box-sizing: border-box;
  width: 100%;
  padding: 0.13rem 0.4rem;
  border-radius: 5px;
  font-size: 0.93rem;
  text-align: end;
  white-space: nowrap;
}

.headings { color: var(--muted-foreground); font-size: 0.8rem }
.rank:hover { background: var(--secondary) }
.rank[aria-pressed="true"] { background: color-mix(in srgb, var(--torch) 22%, transparent) }
.name { min-width: 4rem; text-align: start; white-space: normal; overflow-wrap: anywhere }
.count, .fee { color: var(--muted-foreground) }
.hourly { font-weight: 700 }

.track { position: relative; height: 0.85rem }
.bar { position: absolute; inset-block: 0; border-radius: 2px; background: var(--tone); transition: width 0.25s, left 0.25s }
.target { position: absolute; inset-block: -0.38rem; border-left: 1px dashed var(--foreground) }
.left-out .bar { --tone: var(--input); opacity: 0.55 }

@media (max-width: 30rem) {
  .ranking { grid-template-columns: minmax(0, 1fr) max-content 0 minmax(3.3rem, max-content) minmax(3.1rem, max-content) }
  .rank, .headings { row-gap: 0.1rem; padding-block: 0.3rem }
  .track { grid-area: 2 / 1 / auto / -1; height: 0.5rem }
  .hourly { grid-column: 4 }
  .target { inset-block: -0.15rem }
}

@media (max-width: 22rem) {
  .ranking { column-gap: 0.3rem }
  .rank, .headings { font-size: 0.8rem }
}
