.figure { cursor: pointer }
.mark { fill: var(--who); stroke: var(--ink); stroke-width: 2; stroke-linejoin: round }
.ground { fill: #0006 }
.selected .ground { stroke: var(--who); stroke-width: 3 }

.skin-0 { --skin: #f3c9a5 }
.skin-1 { --skin: #b97d52 }
.skin-2 { --skin: #e0a878 }
.skin-3 { --skin: #99633f }
.hair-0 { --hair: #6b3d26 }
.hair-1 { --hair: #544a5c }
.hair-2 { --hair: #c46f35 }

.skin { fill: var(--skin) }
.hair { fill: var(--hair) }
.coat { fill: var(--who) }
.legs, .arms, .face, .seam { fill: none; stroke-linecap: round; stroke-linejoin: round }
.legs { stroke: #6775a3; stroke-width: 8 }
.arms { stroke: color-mix(in srgb, var(--who) 80%, black); stroke-width: 8 }
.face { stroke: #24140d; stroke-width: 2.2 }
.seam { stroke: #0004; stroke-width: 2 }

.bubble { fill: var(--raised) }
.bubble text {
  fill: var(--who);
  font: 700 19px var(--font-letters);
  text-anchor: middle;
  dominant-baseline: central;
}
.selected .bubble { fill: var(--who) }
.stuck .bubble { fill: var(--bad) }
.satisfied .bubble { fill: var(--good) }
:is(.selected, .stuck, .satisfied) .bubble text { fill: var(--ink) }

/* Someone who leaves takes their suitcase, and their word stays where they stood. */
.luggage { fill: #a8563f; stroke: #d99a6c; stroke-width: 2.5; stroke-linejoin: round; opacity: 0 }
.gone .luggage { opacity: 1 }
.gone .walker { translate: 90px 0; opacity: 0 }
.gone .walker.leftward { translate: -90px 0 }
.gone .ground, .gone .bubble path { opacity: 0 }
.gone .bubble { fill: var(--who); transform: translate(0, 0) }

@media (prefers-reduced-motion: no-preference) {
  .waiting:not(.counting) .head { animation: nod-off 7s ease-in-out infinite }
  .gone .walker { transition: translate 1.6s 0.4s linear, opacity 0.7s 1.2s }
  .gone .person { animation: stride 0.2s 10 alternate ease-out }
  .gone .ground, .gone .bubble path { transition: opacity 0.3s 0.5s }
  .gone .bubble { transition: transform 0.6s 1.3s }
}

@keyframes stride {
  to { transform: translateY(-7px) rotate(3deg) }
}

@keyframes nod-off {
  0%, 45%, 94% { transform: none }
  88% { transform: rotate(11deg) translateY(3px) }
}
