.sky {
  position: absolute;
  inset: 0;
  width: 100%;
  height: 100%;
  background: linear-gradient(var(--zenith), var(--horizon));
}

.hour-1 { --zenith: #171c4a; --horizon: #54428c }
.hour-2 { --zenith: #101741; --horizon: #34408a }
.hour-3 { --zenith: #0a1134; --horizon: #243a75 }
.hour-4 { --zenith: #0a1738; --horizon: #1f4f7d }
.hour-5 { --zenith: #172657; --horizon: #7d5c92 }
.hour-6 { --zenith: #2c3779; --horizon: #d9745a }
.hour-6 .stars { opacity: 0.2 }

.stars { fill: white; opacity: 0.6 }
.moon { fill: #fff3cf }
.airfield { fill: #090d1d }
.lamplight { fill: #ffe3a0 }
.beacon { fill: #ff5d5d }
.portholes { stroke: #ffe3a0; stroke-width: 3; stroke-dasharray: 0 7; stroke-linecap: round }
.runway { stroke: #6fb4ff; stroke-width: 2.5; stroke-dasharray: 0 32; stroke-linecap: round }
.frame { stroke: #0d132680; stroke-width: 4 }

@media (prefers-reduced-motion: no-preference) {
  .moon { transition: translate 1s }
}
