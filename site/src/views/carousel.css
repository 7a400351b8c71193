.carousel {
  position: sticky;
  top: 0.5rem;
  display: block;
  width: 100%;
  max-height: max(26rem, 100dvh - 6.25rem);
  user-select: none;
  -webkit-tap-highlight-color: transparent;
}

.shadow { fill: #070a16; opacity: 0.55 }
.rim { fill: #7f8bab; stroke: #b9c3dc; stroke-width: 2 }
.rubber { fill: #1b1e29 }
.slats { fill: none; stroke: #303546; stroke-width: 2 }

@media (width < 60rem) {
  .carousel { position: static; max-height: max(19rem, 100dvh - 20rem) }
}
