.scope {
  display: flex;
  flex-wrap: wrap;
  align-items: center;
  gap: 0.35rem 0.5rem;
  justify-content: space-between;
  padding-top: 0.9rem;
  border-top: 1px solid #ffffff24;
  outline: none;
  font-size: 0.83rem;
}

p { margin: 0; font-size: 1rem; font-weight: 700 }

.pills { display: flex; flex-wrap: wrap; align-items: center; gap: 0.3rem; width: 100%; min-height: 1.6rem }
small { color: var(--muted-foreground); font-size: inherit }

.pill {
  display: inline-flex;
  align-items: center;
  gap: 0.25rem;
  width: auto;
  max-width: 100%;
  padding: 0.1rem 0.4rem 0.1rem 0.6rem;
  border-radius: 1rem;
  background: #ffffff1f;
  font-size: inherit;
}

.pill span { overflow: hidden; text-overflow: ellipsis; white-space: nowrap }
.pill:hover { background: #ffffff36 }

/* The verdict has a fixed height here, so these keep to one row, which scrolls. */
@media (max-width: 52rem) {
  .pills { flex-wrap: nowrap; overflow-x: auto }
  .pill { flex: none; outline-offset: -2px }
}
