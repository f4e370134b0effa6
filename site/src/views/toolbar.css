.toolbar { display: flex; flex-wrap: wrap; align-items: center; gap: 0.5rem 1.1rem }
label { display: flex; align-items: center; gap: 0.45rem; white-space: nowrap }
.input { width: 7.2rem; background: var(--card) }
input { min-width: 0 }
.actions { display: flex; flex-wrap: wrap; gap: 0.25rem; margin-left: auto }

@media (max-width: 36rem) {
  .toolbar { display: grid; grid-template-columns: repeat(3, minmax(0, 1fr)); gap: 0.4rem 0.5rem }
  label { display: grid; gap: 0.15rem }
  .input { width: auto; min-width: 0; gap: 0.2rem; padding-inline: 0.4rem }
  .input > span { padding: 0; margin: 0 }
  input { padding-inline: 0; appearance: textfield }
  input::-webkit-inner-spin-button { display: none }
  .actions { grid-column: 1 / -1; justify-content: center; margin: 0 }
}
