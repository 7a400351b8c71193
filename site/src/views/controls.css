.controls { display: flex; gap: 0.4rem }
.controls button { min-height: 2.6rem }
.run { flex: 1; font-weight: 700 }
