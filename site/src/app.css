header {
  position: sticky;
  top: 0;
  display: grid;
  grid-template-columns: minmax(0, 1fr);
  align-content: start;
  gap: 1.15rem;
  box-sizing: border-box;
  height: 100dvh;
  padding: 1.25rem 1.4rem;
  overflow-y: auto;
  background: radial-gradient(24rem 14rem at 100% 0, #ff9d2e26, transparent) var(--steel);
}

h1 { margin: 0; font-size: 1.4rem; font-weight: 800; letter-spacing: -0.02em }
h1 em { color: var(--torch); font-style: normal }
hgroup p { margin: 0.3rem 0 0; color: var(--muted-foreground); font-size: 0.87rem }

.alert { margin: 0 }
.small-print { margin: 0; color: var(--muted-foreground); font-size: 0.83rem }

/* Here the charts are below the verdict, and would jump in mid-drag if its height changed. */
@media (max-width: 52rem) {
  header { position: static; height: 41rem; overflow-anchor: none }
}

@media (max-width: 30rem) {
  header { height: 44rem }
}

@media (max-width: 22rem) {
  header { height: 47rem }
}
