.suitcase { cursor: pointer; outline: none }

.leather-0 { --leather: #a8563f }
.leather-1 { --leather: #3f7382 }
.leather-2 { --leather: #9a7443 }
.leather-3 { --leather: #6a5590 }
.leather-4 { --leather: #4f7a55 }

.body { fill: var(--leather); stroke: #0008; stroke-width: 1.5 }
.trim { fill: none; stroke: #0004; stroke-width: 4 }
.handle { fill: none; stroke: var(--leather); stroke-width: 5; stroke-linejoin: round }
.sticker { fill: var(--who); stroke: var(--ink); stroke-width: 1.5 }

.glow { fill: transparent; stroke: transparent; stroke-width: 4; transition: stroke 0.15s, fill 0.15s }
.suitcase:hover .glow { fill: #fff3 }
.noticed .glow { stroke: var(--who) }
.suitcase.watched .glow { fill: var(--who); stroke: var(--who); transition: none }
.suitcase.current .glow { fill: white; stroke-width: 7 }

.tag circle { fill: var(--paper); stroke: #0005; stroke-width: 1.5 }
.tag text {
  fill: var(--ink);
  font: 700 34px var(--font-letters);
  text-anchor: middle;
  dominant-baseline: central;
}
.printed .tag circle { fill: var(--ink); stroke: var(--sign) }
.printed .tag text { fill: var(--sign) }
