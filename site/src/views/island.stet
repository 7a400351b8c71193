// The middle of the carousel, which numbers the places and draws each traveler's hops among them.
import ../play
import ../rules/belt { Place, all_places }
import ../rules/travelers { Interval }
import ./ring
import ./wording

const number_radius = 148.0

pub view Island() {
  <g aria-hidden="true">
    <circle class="island" r="168"/>
    for who, traveler in play.game.puzzle.travelers key who {
      <g class="route who-{who}" class.selected={who == play.cursor.who}>
        for from in traveler.route()[..traveler.length - 1] {
          <Hop from={from} interval={traveler.interval}/>
        }
      </g>
    }
    for place in all_places {
      <g
        class="place"
        class.noticed={play.traveler.route().has(place)}
        class.start={place == play.traveler.start}
        transform="translate({ring.point(F64(place), number_radius).pair()})"
      >
        <circle r="15"/>
        <text>{place + 1}</text>
      </g>
    }
    <text class="caption" y="-34">"every"</text>
    <text class="interval">{wording.ordinal(play.traveler.interval)}</text>
    <text class="caption" y="32">"suitcase"</text>
  </g>
}

// A curve that dips toward the center, with an arrowhead halfway along it.
view Hop(from: Place, interval: Interval) {
  live halfway = F64(from) + F64(interval) / 2.0
  live start = ring.point(F64(from), number_radius)
  live end = ring.point(F64(from + interval), number_radius)
  live pull = ring.point(@halfway, 100.0 - 10.0 * F64(interval))
  live middle = ring.Point {
    x: (@start.x + 2.0 * @pull.x + @end.x) / 4.0,
    y: (@start.y + 2.0 * @pull.y + @end.y) / 4.0,
  }

  <path class="hop" d="M {@start.pair()} Q {@pull.pair()} {@end.pair()}"/>
  <path
    class="arrow"
    d="M -7 -8 L 9 0 L -7 8 Z"
    transform="translate({@middle.pair()}) rotate({ring.degrees(@halfway)})"
  />
}
