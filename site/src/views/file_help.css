details { margin: -0.5rem 0; padding: 0; border: 0; font-size: 0.87rem }
summary { width: fit-content; gap: 0.5rem; padding: 0.2rem 0; color: var(--muted-foreground); font-weight: 400 }
p { margin: 0.3rem 0 0.6rem }
dl { display: grid; grid-template-columns: minmax(0, 16rem) minmax(0, 1fr); gap: 0.4rem 1rem; margin: 0 0 0.7rem }
dt { color: inherit; font-family: ui-monospace, monospace; font-size: inherit; font-weight: 600 }
dd { margin: 0 }

@media (max-width: 36rem) {
  dl { grid-template-columns: minmax(0, 1fr); gap: 0 }
  dd { margin-bottom: 0.5rem }
}
