// The baggage hall from above: the belt, the island inside it and the travelers round it.
import ../hall
import ../rules/belt { all_places, place_count }
import ./figure { WaitingTraveler }
import ./island { Island }
import ./ring
import ./suitcase { Suitcase }

const slats_per_place = 4

pub view Carousel() {
  <svg
    id="carousel"
    class="carousel who-{hall.cursor?.who else 0}"
    viewBox="-425 -440 850 880"
    role="group"
    aria-label="The baggage carousel"
  >
    <Floor/>
    <circle class="shadow" cy="10" r="288"/>
    <circle class="rim" r="281"/>
    <circle class="rubber" r="274"/>
    <g class="slats" transform="rotate({ring.degrees(-(hall.moved else 0.0)).to_fixed(2)})">
      for slat in 0..place_count * slats_per_place {
        <path
          d="M 0 -170 Q -16 -222 0 -274"
          transform="rotate({ring.degrees(F64(slat) / F64(slats_per_place))})"
        />
      }
    </g>
    <circle class="rim" r="174"/>
    <Island/>
    for place in all_places { <Suitcase place={place}/> }
    for who, traveler in hall.scene.travelers key who {
      <WaitingTraveler who={who} traveler={traveler}/>
    }
  </svg>
}

// The tiles show only in the pool of light round the belt.
view Floor() {
  <defs>
    <pattern
      id="tiles"
      width="56"
      height="56"
      patternUnits="userSpaceOnUse"
      patternTransform="rotate(45)"
    >
      <rect width="56" height="56" fill="#2b3760" stroke="#1d274a" stroke-width="3"/>
    </pattern>
    <radialGradient id="gloom">
      <stop offset="0.6" stop-color="#0d1326" stop-opacity="0"/>
      <stop offset="0.99" stop-color="#0d1326"/>
    </radialGradient>
  </defs>
  <circle r="422" fill="url(#tiles)"/>
  <circle r="425" fill="url(#gloom)"/>
}
