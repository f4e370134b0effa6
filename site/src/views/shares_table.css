.shares { min-width: 0; font-size: 0.93rem }
.shares :global(:is(th, td)) { padding-inline: 0.45rem }
.shares :global(tr:has(.whole)) { font-weight: 700 }

.stop { display: flex; align-items: center; gap: 0.5rem; line-height: 1.25 }
.stop div { min-width: 4.5rem; overflow-wrap: anywhere }
small { display: block; color: var(--muted-foreground); font-size: 0.78rem; font-weight: 400 }

/* A phone has no room for what each stop would take alone. */
@media (max-width: 30rem) {
  .shares :global(:is(th, td):nth-child(2)) { display: none }
  .shares :global(:is(th, td)) { padding-inline: 0.25rem }
}
