.toolbar { display: flex; flex-wrap: wrap; align-items: center; gap: 0.5rem 1.1rem }
label { display: flex; align-items: center; gap: 0.45rem; white-space: nowrap }
.input { width: 7.2rem; background: var(--card) }
input { min-width: 0 }
button { margin-left: auto }
