.panel {
  display: flex;
  flex-direction: column;
  gap: 0.7rem;
  min-width: 0;
  padding: 0.9rem 1.1rem 1rem;
  border: 1px solid var(--border);
  border-radius: 10px;
  background: var(--card);
  scroll-margin-top: 0.75rem;
}

.panel :global(tr:not(:hover)) { --row-background: var(--card) }

h2 { margin: 0; font-size: 1.1rem; font-weight: 700 }
p { margin: 0.1rem 0 0; color: var(--muted-foreground); font-size: 0.87rem }

@media (max-width: 52rem) {
  .panel { padding-inline: 0.75rem }
}
