text { text-anchor: middle; dominant-baseline: central }

.island { fill: #131a33 }
.caption { fill: var(--dim); font-size: 18px }
.interval { fill: var(--who); font-size: 46px; font-weight: 800 }

.hop { fill: none; stroke: var(--who); stroke-width: 2; opacity: 0.17; transition: opacity 0.2s }
.arrow { fill: var(--who); opacity: 0; transition: opacity 0.2s }
.lit { stroke-width: 4; opacity: 1 }

.place circle { fill: #131a33 }
.place text { fill: var(--dim); font-size: 16px; font-weight: 700 }
.noticed circle { stroke: var(--who); stroke-width: 3 }
.noticed text { fill: white }
.start circle { fill: var(--who) }
.start text { fill: var(--ink) }
