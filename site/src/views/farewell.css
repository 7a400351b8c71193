/* It's cut like a luggage tag, with a hole for the string. */
.farewell {
  display: grid;
  gap: 0.5rem;
  padding: 1.1rem 1.25rem 1.1rem 3.5rem;
  border-radius: 12px;
  background: radial-gradient(circle at 1.7rem 50%, var(--night) 7px, #c9a96a 8px 12px, var(--paper) 13px);
  clip-path: polygon(2rem 0, 100% 0, 100% 100%, 2rem 100%, 0 72%, 0 28%);
  color: var(--ink);
}
h2 { margin: 0; font-size: 1.25rem; font-weight: 800 }
p { margin: 0 0 0.25rem; font-size: 0.95rem }
button:focus-visible { outline: 2px solid var(--ink); outline-offset: 2px }
.primary { background: var(--ink); color: var(--sign); font-weight: 700 }
.ghost { color: var(--ink) }
.ghost:hover { background: #0002 }

@media (prefers-reduced-motion: no-preference) {
  .farewell { transform-origin: 1.7rem 50%; animation: swing-in 0.6s cubic-bezier(0.3, 1.6, 0.5, 1) }
}

@keyframes swing-in {
  from { opacity: 0; rotate: 5deg }
}
