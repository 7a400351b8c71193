// The middle of the carousel, which numbers the places and draws each traveler's hops among them.
import ../hall
import ../rules/belt { Place, all_places }
import ../rules/travelers { Interval }
import ./ring
import ./wording

const number_radius = 148.0

pub view Island() {
  <g aria-hidden="true">
    <circle class="island" r="168"/>
    for who, traveler in hall.scene.travelers key who {
      <g class="route who-{who}">
        for position, from in traveler.route()[..traveler.length - 1] key position {
          <Hop
            from={from}
            interval={traveler.interval}
            is_lit={is_lit(who, (position + 1) * traveler.interval)}
          />
        }
      </g>
    }
    for place in all_places {
      <g
        class="place"
        class.noticed={hall.is_on_route(place)}
        class.start={hall.traveler?.start == place}
        transform="translate({ring.point(F64(place), number_radius).pair()})"
      >
        <circle r="15"/>
        <text>{place + 1}</text>
      </g>
    }
    if hall.traveler is some(selected) {
      <text class="caption" y="-34">"every"</text>
      <text class="interval">{wording.ordinal(selected.interval)}</text>
      <text class="caption" y="32">"suitcase"</text>
    }
  </g>
}

// A run lights each hop at the step where it ends, unless its traveler is at home. A won game
// leaves them all lit.
fn is_lit(who: Int, ending_step: Int) -> Bool {
  match hall.step {
    some(step) => ending_step <= step and not hall.is_home(who)
    none => hall.cursor?.who == who or hall.is_won
  }
}

// A curve that dips toward the center, with an arrowhead halfway along it.
view Hop(from: Place, interval: Interval, is_lit: Bool) {
  live halfway = F64(from) + F64(interval) / 2.0
  live start = ring.point(F64(from), number_radius)
  live end = ring.point(F64(from + interval), number_radius)
  live pull = ring.point(@halfway, 100.0 - 10.0 * F64(interval))
  live middle = ring.Point {
    x: (@start.x + 2.0 * @pull.x + @end.x) / 4.0,
    y: (@start.y + 2.0 * @pull.y + @end.y) / 4.0,
  }

  <path class="hop" class.lit={is_lit} d="M {@start.pair()} Q {@pull.pair()} {@end.pair()}"/>
  <path
    class="arrow"
    class.lit={is_lit}
    d="M -7 -8 L 9 0 L -7 8 Z"
    transform="translate({@middle.pair()}) rotate({ring.degrees(@halfway)})"
  />
}
