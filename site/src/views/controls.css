.controls { display: flex; gap: 0.4rem }
.controls button { min-height: 2.6rem }
.run { flex: 1; font-weight: 700 }

/* Below the list of travelers, they'd be behind the keypad. */
@media (width < 60rem) {
  .controls { order: -1 }
}

@media (width < 24rem) {
  .controls { gap: 0.25rem }
  .controls button { min-width: 0; padding-inline: 0.5rem }
}
