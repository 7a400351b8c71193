.sharing {
  display: flex;
  align-items: center;
  gap: 0.75rem;
  min-height: 3.5rem;
  padding: 0.2rem 0.5rem 0.2rem 0.75rem;
  border: 1px solid var(--line);
  border-radius: 12px;
  font-size: 0.95rem;
  line-height: 1.3;
}
.sharing :global(svg) { flex: none; width: 1.4rem; height: 1.4rem; color: var(--sign) }
.passed { border-color: var(--good) }
.passed :global(svg) { color: var(--good) }
p { margin: 0 }
button { flex: none }

.ticket { flex: 1; min-width: 0 }
.ticket a { display: block; overflow: hidden; font-size: 0.8rem; text-overflow: ellipsis; white-space: nowrap }

@media (width < 60rem) {
  .sharing { order: -2; gap: 0.5rem; min-height: 3.1rem }
}

@media (width < 32rem) {
  .sharing { font-size: 0.82rem; line-height: 1.2 }
}
