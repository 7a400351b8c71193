.carousel {
  position: sticky;
  top: 0.5rem;
  display: block;
  width: 100%;
  max-height: max(26rem, 100dvh - 6.25rem);
  user-select: none;
  -webkit-tap-highlight-color: transparent;
}

.shadow { fill: #070a16; opacity: 0.55 }
.rim { fill: #7f8bab; stroke: #b9c3dc; stroke-width: 2 }
.rubber { fill: #1b1e29 }
.slats { fill: none; stroke: #303546; stroke-width: 2 }

/* It leaves room for the header, the announcement, the controls and the keypad. */
@media (width < 60rem) {
  .carousel { position: static; max-height: max(17rem, 100dvh - 26rem) }
}
