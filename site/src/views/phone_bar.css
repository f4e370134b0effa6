.phone-bar { display: none }
p { margin: 0; color: var(--muted-foreground); font-size: 0.75rem; line-height: 1.2 }
strong { display: block; color: var(--tone, var(--foreground)); font-size: 1.25rem }

@media (max-width: 52rem) {
  .phone-bar {
    position: fixed;
    z-index: 5;
    inset: auto 0 0;
    display: flex;
    align-items: center;
    justify-content: space-between;
    padding: 0.5rem 1rem;
    background: var(--steel);
    box-shadow: 0 -2px 10px #0004;
  }
}
