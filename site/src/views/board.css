.board { display: grid; gap: 0.3rem; margin: 0; padding: 0; list-style: none }
.board li { margin: 0 }

.traveler {
  display: grid;
  grid-template-columns: 10.75rem 1fr 3.5rem;
  align-items: center;
  padding-right: 0.4rem;
  border: 2px solid transparent;
  border-radius: 12px;
  background: var(--panel);
}
.traveler.selected { border-color: var(--who); background: var(--raised) }

.about {
  display: grid;
  justify-content: start;
  gap: 0;
  padding: 0.5rem 0 0.5rem 0.75rem;
  line-height: 1.3;
  text-align: left;
}
.wish { color: var(--who); font-size: 1rem }
.wish::first-letter { text-transform: uppercase }
.habit { color: var(--dim); font-size: 0.75rem }

.reading { display: flex; gap: 4px; padding-bottom: 0.7rem }

.cell {
  position: relative;
  display: grid;
  place-items: center;
  width: 1.9rem;
  height: 2rem;
  min-height: 0;
  border-radius: 6px;
  background: var(--paper);
  color: var(--ink);
  font: 700 1.25rem/1 var(--font-letters);
}
.cell::after {
  content: attr(data-place);
  position: absolute;
  top: calc(100% + 3px);
  color: var(--dim);
  font: 0.65rem/1 var(--font-sans);
}
.satisfied .cell { background: color-mix(in srgb, var(--good) 60%, white) }
.stuck .cell { background: color-mix(in srgb, var(--bad) 60%, white) }
.cell.printed { background: var(--ink); color: var(--sign); box-shadow: inset 0 0 0 1px #ffc94d66 }

/* The cursor's suitcase is marked in every word that it's part of. */
.cell.linked { box-shadow: inset 0 -4px 0 #4a72ff }
.cell.linked::after { color: white; font-weight: 700 }
.cell.current { box-shadow: inset 0 -4px 0 #4a72ff, 0 0 0 1px var(--ink), 0 0 0 3px white }

.verdict { display: grid; justify-items: center; color: var(--dim); font-size: 0.7rem; line-height: 1.2 }
.verdict b { color: white; font-size: 1.05rem }
.verdict :global(svg) { width: 1.25rem; height: 1.25rem }
.stuck .verdict { color: var(--bad) }
.satisfied .verdict { color: var(--good) }

@media (width < 32rem) {
  .traveler { grid-template-columns: min(8.9rem, 36%) minmax(0, 1fr) 3.1rem; padding-right: 0.1rem }
  .about { padding-left: 0.45rem }
  .wish { font-size: 0.85rem }
  .habit { font-size: 0.68rem }
  .verdict { font-size: 0.62rem }
  .reading { gap: 2px }
  .cell { flex: 0 1 auto; min-width: 0; height: 1.8rem; font-size: 1.1rem }
}
