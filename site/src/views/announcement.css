/* It keeps room for two lines, so that the board doesn't jump as the words change. */
.announcement {
  display: flex;
  align-items: center;
  gap: 0.75rem;
  min-height: 2.75rem;
  margin: 0;
  padding-inline: 0.75rem;
  font-size: 0.95rem;
  line-height: 1.35;
}
.announcement :global(svg) { flex: none; width: 1.4rem; height: 1.4rem; color: var(--sign) }

/* Here it keeps room for three, and stays above the controls. */
@media (width < 60rem) {
  .announcement { order: -2; gap: 0.5rem; min-height: 3.1rem; padding-inline: 0.25rem }

  /* On a draft, that room goes to the check that fails. */
  .aside { order: 0 }
}

@media (width < 32rem) {
  .announcement { font-size: 0.82rem; line-height: 1.25 }
}
