.controls { display: flex; flex-wrap: wrap; gap: 0.4rem }
.controls button { min-height: 2.6rem; padding-inline: 0.6rem }
.print { min-width: 7.2rem }
.grow { flex: 1 0 auto }
.lesser { --gap: 0.4rem }

/* As in play, they stay clear of the keypad. */
@media (width < 60rem) {
  .controls { order: -1 }
}

@media (width < 32rem) {
  .controls { gap: 0.25rem }
  .controls :is(.print, .grow) { padding-inline: 0.4rem; font-size: 0.82rem }
  .print { min-width: 4.9rem }
  :is(.print, .grow, .lesser) :global(svg) { display: none }
}
