.basics { display: grid; gap: 0.8rem; margin: 0; padding: 0.75rem; list-style: none }
.basics li { display: flex; gap: 0.75rem; margin: 0 }
.basics li, p { color: var(--dim); font-size: 0.9rem; line-height: 1.45 }
.basics strong { color: white }
.basics :global(svg) { flex: none; width: 1.4rem; height: 1.4rem; color: var(--sign) }

.help { width: min(36rem, 100vw - 1.5rem); max-width: none }
h2 { outline: none }
