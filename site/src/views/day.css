.heading { display: flex; flex-wrap: wrap; align-items: center; gap: 0.35rem }
h3 { margin: 0 auto 0 0.4rem; font-size: 1.05rem; font-weight: 700 }

/* The table needs more room than the map does. */
@media (min-width: 76rem) {
  .halves { grid-template-columns: minmax(0, 7fr) minmax(0, 5fr) }
}
