.word-list { padding: 0; border: 1px solid var(--line); border-radius: 12px }
summary { margin: 0; padding: 0.6rem 0.85rem; color: var(--dim); font-size: 0.9rem }

.groups { display: grid; gap: 0.4rem; max-height: 15rem; padding: 0 0.85rem 0.85rem; overflow-y: auto }
.groups button { scroll-margin-block: 0.5rem }
h2 { margin: 0.3rem 0 0; color: var(--dim); font-size: 0.7rem; letter-spacing: 0.06em; text-transform: uppercase }
p { margin: 0; font-size: 0.9rem }

.words { display: flex; flex-wrap: wrap; gap: 0.3rem }
.word, .ruled-out { font-family: var(--font-letters) }
.fitting .word { background: var(--paper); color: var(--ink); font-weight: 700 }
.ruled-out { color: #8490b8; font-size: 0.8rem; word-spacing: 0.3em }
.crossed-off .word { color: var(--dim); text-decoration: line-through }

/* A word and its cross are the two ends of one tag. */
.choice { display: flex }
.word:has(+ .cross) { border-start-end-radius: 0; border-end-end-radius: 0 }
.cross { padding-inline: 0.4rem; border-start-start-radius: 0; border-end-start-radius: 0; color: var(--dim) }
.clashing .cross { border-inline-start: 1px solid var(--night) }

@media (pointer: coarse) {
  .cross { min-width: 2.25rem }
}
