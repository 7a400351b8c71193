// The airfield outside. The moon crosses the window from flight to flight, and then dawn comes.

// The drawing is wider than any screen, so that its sides are cropped and never its top.
const left = -1200
const width = 4000

pub view Sky(hour: Int) {
  <svg
    class="sky hour-{hour}"
    viewBox="{left} 0 {width} 100"
    preserveAspectRatio="xMidYMax slice"
    aria-hidden="true"
  >
    <g class="stars">
      for star in 0..170 {
        <circle
          cx={left + star * star * 37 % width}
          cy={star * 29 % 70}
          r={0.6 + 0.3 * F64(star % 3)}
        />
      }
    </g>
    <path
      class="moon"
      d="M 0 0 a 14 14 0 1 0 15 19 a 13 13 0 0 1 -15 -19"
      style.translate="{350 + 55 * hour}px {10 + 3 * (hour - 3) * (hour - 3)}px"
    />
    <g class="airfield">
      <path d="M {left} 100 V 88 H 60 q 60 -26 120 0 H 1380 q 70 -30 140 0 H {width} V 100 Z"/>
      <ControlTower/>
      <ParkedPlane/>
    </g>
    <path class="runway" d="M {left} 95 H {width}"/>
    for pane in 1..20 { <path class="frame" d="M {left + pane * 200 - 30} 0 v 100"/> }
  </svg>
}

view ControlTower() {
  <path d="M 712 90 l 3 -42 l -9 -5 l -4 -17 h 18 v -11 h 2 v 11 h 18 l -4 17 l -9 5 l 3 42 Z"/>
  <path class="lamplight" d="M 707 31 h 28 l -2 8 h -24 Z"/>
  <circle class="beacon" cx="721" cy="14" r="2.5"/>
}

view ParkedPlane() {
  <path d="M 450 42 h 10 l 24 22 h 96 q 16 2 24 12 q -2 6 -18 6 h -6 v 8 h -4 v -8 h -46 v 8 h -8 v -8 h -32 l -32 -12 Z"/>
  <path class="portholes" d="M 492 71 h 88"/>
}
