.keypad {
  position: sticky;
  bottom: 0;
  display: none;
  gap: 5px;
  padding: 0.4rem max(0.4rem, 50% - 17rem) max(0.5rem, env(safe-area-inset-bottom));
  border-top: 1px solid var(--line);
  background: #0a0f20;
}

.keys { display: flex; gap: 4px }
.middle { padding-inline: 5% }
.keys button {
  flex: 1 1 0;
  min-width: 0;
  min-height: 2.6rem;
  padding: 0;
  border-radius: 7px;
  font-size: 1.05rem;
  font-weight: 700;
  touch-action: manipulation;
}
.keys .broad { flex-grow: 1.6; font-size: 0.85rem }

@media (width < 60rem), (pointer: coarse) {
  .keypad { display: grid }

  /* The browser then scrolls whatever gets the focus to above the keypad, and not behind it. It's
     the page's padding, since a margin on each control would count inside Peek's list too. */
  :global(:root:has(.desk :focus)) { scroll-padding-bottom: 17rem }
}

/* A subject that takes two lines then makes the keypad no taller, so it can't reach the controls. */
@media (24rem <= width < 32rem) {
  .keypad :global(.about) { align-content: center; min-height: 3.1rem; padding-block: 0 }
  :global(:root:has(.desk .controls :focus)) { scroll-padding-bottom: 13.5rem }
}

/* On a phone that's held sideways, it would cover most of the page. */
@media (height < 32rem) {
  .keypad { position: static }
  :global(:root:has(.desk :focus)) { scroll-padding-bottom: 0 }
}
