.window { position: relative; border-bottom: 4px solid var(--line) }

.signs {
  position: relative;
  display: flex;
  align-items: center;
  gap: 0.5rem;
  max-width: 90rem;
  min-height: 5rem;
  margin: 0 auto;
  padding: 0.5rem 1.5rem;
}

h1 {
  display: flex;
  align-items: center;
  gap: 0.4em;
  margin: 0 auto 0 0;
  padding: 0.4em 0.7em 0.4em 0.5em;
  border-radius: 6px;
  background: var(--sign);
  box-shadow: 0 0 2rem #ffc94d40;
  color: var(--ink);
  font-size: 1.3rem;
  font-weight: 800;
  white-space: nowrap;
}
h1 :global(svg) { width: 1.2em; height: 1.2em }

.nights {
  display: flex;
  align-items: center;
  border-radius: 6px;
  background: #0a0f20e0;
  font-size: 0.9rem;
  font-weight: 700;
  white-space: nowrap;
}

/* Otherwise `release_pointer` in focus.stet wouldn't hear this click, and a cleared flight's Enter
   would be lost. */
.nights button:disabled { pointer-events: none }

h2.nights { margin: 0; padding: 0.45rem 0.9rem }

nav { display: flex; gap: 0.25rem }

.flight, .make {
  position: relative;
  display: grid;
  justify-items: center;
  gap: 0;
  width: 4.1rem;
  padding: 0.35rem 0;
  border: 1px solid var(--line);
  border-radius: 6px;
  background: #0a0f20e0;
  line-height: 1.25;
}
.flight b { font: 700 0.9rem var(--font-letters) }
.flight small { color: var(--dim); font-size: 0.72rem }
.make { color: var(--sign); font-size: 0.85rem; font-weight: 700; text-align: center; white-space: normal }
.flight:hover, .make:hover { background: var(--raised) }
.flight[aria-current] { border-color: var(--sign); color: var(--sign) }
.cleared :global(svg) {
  position: absolute;
  top: -0.5rem;
  right: -0.2rem;
  width: 1rem;
  height: 1rem;
  padding: 2px;
  border-radius: 50%;
  background: var(--good);
  color: var(--ink);
  stroke-width: 4;
}

@media (width < 60rem) {
  .signs { flex-wrap: wrap; padding: 0.5rem 0.4rem }
  h1 { font-size: clamp(0.75rem, 4.1vw, 1.3rem) }
  .nights button { width: 2rem; min-width: 0; height: 2rem; min-height: 0 }
  nav { width: 100% }
  nav .way { flex: 1; min-height: 2.25rem }
  .flight, .make { flex: 1; width: auto; min-width: 0; padding: 0.2rem 0 }
  .flight b { font-size: min(0.9rem, 3.7vw) }
  .flight small { font-size: min(0.66rem, 2.55vw) }
  .make { font-size: min(0.75rem, 3.1vw) }
}
