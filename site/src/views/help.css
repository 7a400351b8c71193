.points { display: grid; gap: 0.8rem; margin: 0; padding: 0.75rem; list-style: none }
.points li { display: flex; gap: 0.75rem; margin: 0 }
.points li, p { color: var(--dim); font-size: 0.9rem; line-height: 1.45 }
.points strong { color: white }
.points :global(svg) { flex: none; width: 1.4rem; height: 1.4rem; color: var(--sign) }

.help { width: min(36rem, 100vw - 1.5rem); max-width: none; padding-bottom: 0 }
h2 { outline: none }
.help .points { margin-block: 0.8rem; padding: 0 }

/* It stays in view. The text fades as it scrolls behind, which shows that there's more. */
.way-out {
  position: sticky;
  bottom: 0;
  padding-block: 0.5rem 1rem;
  background: var(--panel);
  box-shadow: 0 -0.6rem 0.8rem var(--panel);
}
