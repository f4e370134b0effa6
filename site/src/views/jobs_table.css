.jobs { display: grid; grid-template-columns: minmax(0, 1fr); gap: 0.6rem; font-size: 0.93rem }
.jobs :global(:is(th, td)) { padding-inline: 0.45rem }
/* This column stays put as the rest scroll, so a long name mustn't fill a phone. */
.job { width: max-content; max-width: min(12rem, 35vw); white-space: normal; overflow-wrap: anywhere }
small { display: block; color: var(--muted-foreground); font-size: 0.78rem; line-height: 1.1 }
.rounding { margin: 0; color: var(--muted-foreground); font-size: 0.83rem }
strong { color: var(--tone) }
a { color: inherit; text-decoration: underline dotted }
