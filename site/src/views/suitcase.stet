import ../hall
import ../rules/belt { Place }
import ./ring
import ./wording

const belt_radius = 221.0

pub view Suitcase(place: Place) {
  live letter = hall.scene.letters[place]
  live is_printed = hall.scene.printed[place] is not none
  live watcher = hall.watcher_of(place)
  live angle = ring.degrees(F64(place) - (hall.moved else 0.0))

  <g
    class="suitcase leather-{place % 5} who-{@watcher else hall.cursor?.who else 0}"
    class.watched={@watcher is not none}
    class.printed={@is_printed}
    class.noticed={hall.is_on_route(place)}
    class.current={hall.place == place}
    transform="rotate({@angle.to_fixed(2)}) translate(0 {-belt_radius})"
    role="button"
    aria-label="Suitcase {place + 1}"
    aria-description={wording.letter_or(@letter, "blank")}
    tabindex="-1"
    on.click={hall.perform(:pick_suitcase(place))}
    on.keydown.space.prevent={hall.perform(:pick_suitcase(place))}
  >
    <rect class="glow" x="-46" y="-38" width="92" height="76" rx="15"/>
    <path class="handle" d="M -13 -30 v -12 h 26 v 12"/>
    <rect class="body" x="-40" y="-32" width="80" height="64" rx="10"/>
    <path class="trim" d={trim(place % 4)}/>
    <Stickers place={place}/>
    // The tag turns against the belt, so that its letter is always upright.
    <g class="tag" transform="translate(0 -5) rotate({(-@angle).to_fixed(2)})">
      <circle r="23"/>
      <text>{wording.letter_or(@letter, "")}</text>
    </g>
  </g>
}

// Straps, ribs, corner guards or a zip.
table trim(style: Int) -> Str {
  0    => "M -29 -31 v 62 M 29 -31 v 62"
  1    => "M -34 -18 h 68 M -34 -5 h 68 M -34 8 h 68"
  2    => "M -39 -17 q 14 0 14 -14 M 39 -17 q -14 0 -14 -14 M -39 17 q 14 0 14 14 M 39 17 q -14 0 -14 14"
  else => "M -32 14 v -38 h 64 v 38"
}

// A suitcase has a sticker in the color of each traveler who reads it.
view Stickers(place: Place) {
  live readers = hall.scene.readers_of(place)

  for index, who in @readers key who {
    <circle
      class="sticker who-{who}"
      cx={11.0 * (F64(index) - F64(@readers.size - 1) / 2.0)}
      cy="25"
      r="5"
    />
  }
}
