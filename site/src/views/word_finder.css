.finder { width: min(36rem, 100vw - 1.5rem); max-width: none }
p { margin-block: 0.6rem; font-size: 0.9rem }

/* Its height is fixed, so that the field doesn't move as the subject changes. */
.placings {
  display: grid;
  grid-template-columns: repeat(auto-fill, minmax(9.4rem, 1fr));
  grid-auto-rows: max-content;
  gap: 0.3rem;
  height: min(22rem, 50dvh);
  margin-bottom: 0.75rem;
  padding: 3px;
  overflow-y: auto;
}
.placings button { display: grid; gap: 0; height: auto; padding: 0.35rem 0.2rem }
.placings b { font-family: var(--font-letters) }
.placings small { color: var(--dim); font-size: 0.68rem }
