.job-link { color: inherit; font: inherit; text-align: start; white-space: normal; text-decoration: underline dotted }

h2 { margin: 0 }
.fields { display: grid; grid-template-columns: repeat(2, minmax(0, 1fr)); gap: 0.75rem }
select, input { width: 100%; min-width: 0 }

#forecast { margin: 0; padding: 0.7rem 0.9rem; border-radius: 8px; background: var(--secondary) }
strong { color: var(--tone); font-size: 1.25rem }
footer { justify-content: end }
.remove { margin-right: auto }

@media (max-width: 30rem) {
  .fields { grid-template-columns: minmax(0, 1fr); gap: 0.4rem }

  /* With the words beside the fields, the forecast is still in sight. */
  label { font-size: 0.83rem; line-height: 1.2 }
  label:not(.whole-row) { grid-template-columns: 4.7rem minmax(0, 1fr); align-items: center; gap: 0.3rem }
  label:not(.whole-row) :is(select, input) { grid-area: 1 / 2 }
  select, input { font-size: 1rem }
}
