.job-link { color: inherit; font: inherit; text-align: start; text-decoration: underline dotted }

h2 { margin: 0 }
.fields { display: grid; grid-template-columns: repeat(2, minmax(0, 1fr)); gap: 0.75rem }
select { width: 100%; min-width: 0 }

#forecast { margin: 0; padding: 0.7rem 0.9rem; border-radius: 8px; background: var(--secondary) }
strong { color: var(--tone); font-size: 1.25rem }
footer { justify-content: end }
.remove { margin-right: auto }
