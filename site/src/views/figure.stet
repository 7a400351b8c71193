// A traveler who stands at their starting place, with a speech bubble.
import ../hall
import ../rules/belt { spell }
import ../rules/cursor { Cursor }
import ../rules/running
import ../rules/travelers { Mood, Traveler }
import ./ring
import ./wording

const standing_radius = 347.0

pub view WaitingTraveler(who: Int, traveler: Traveler) {
  live spot = ring.point(F64(traveler.start), standing_radius)

  // While the belt runs, a traveler makes up their mind only once their last suitcase has gone by.
  live is_counting =
    not hall.is_home(who) and hall.step is some(step) and step <= running.last_step(traveler)
  live mood = if @is_counting { Mood.waiting } else { traveler.mood(hall.scene.letters) }
  live has_left = hall.is_home(who) or (hall.is_running and @mood == :satisfied)
  live says: Text = match @mood {
    :waiting if @is_counting =>
      spell(running.noticed(traveler, hall.scene.letters, hall.step else 0))
    :waiting => "{traveler.subject.label}?"
    :stuck => "stuck!"
    :satisfied => spell(traveler.reading(hall.scene.letters))
  }

  // The list of travelers says all of this in words.
  <g
    class="figure who-{who} {@mood.name}"
    class.selected={hall.is_selected(who)}
    class.counting={@is_counting}
    class.gone={@has_left}
    role="presentation"
    aria-hidden="true"
    on.click={hall.perform(:select(Cursor { who }))}
  >
    <path
      class="mark"
      d="M -15 -293 h 30 l -15 20 Z"
      transform="rotate({ring.degrees(F64(traveler.start)).to_fixed(2)})"
    />
    <g class="spot" transform="translate({@spot.pair()})">
      <ellipse class="ground" cy="44" rx="30" ry="8"/>
      <g class="walker" class.leftward={@spot.x < 0.0}>
        <Person looks={wording.person(who)} mood={@mood}/>
      </g>
      <Bubble says={@says} is_above={@spot.y < 100.0}/>
    </g>
  </g>
}

// The bubble goes on whichever side of its speaker is clear of the belt.
view Bubble(says: Str, is_above: Bool) {
  live width = 12 * says.size + 18

  <g class="bubble" transform="translate(0 {if is_above { -75 } else { 76 }})">
    <path d={if is_above { "M -7 14 l 7 9 l 7 -9" } else { "M -7 -14 l 7 -9 l 7 9" }}/>
    <rect x={-@width / 2} y="-15" width={@width} height="30" rx="12"/>
    <text>{says}</text>
  </g>
}

view Person(looks: Int, mood: Mood) {
  <g class="person skin-{looks % 4} hair-{looks % 3}">
    <path class="legs" d="M -7 20 v 21 h -4 M 7 20 v 21 h 4"/>
    <path class="coat" d="M -17 25 v -22 q 0 -15 17 -15 q 17 0 17 15 v 22 Z"/>
    <path class="seam" d="M -8 -10 l 8 12 l 8 -12 M 0 2 v 23"/>
    <path class="luggage" d="M -36 24 h 26 v 19 h -26 Z M -27 24 v -6 h 9 v 6"/>
    <path class="arms" d={arms(mood)}/>
    <g class="head" style.animation-delay="{-(looks % 7)}s">
      <circle class="skin" cy="-27" r="18"/>
      <path class="hair" d={hair(looks % 5)}/>
      <path class="face" d={face(mood)}/>
    </g>
  </g>
}

table arms(mood: Mood) -> Str {
  :waiting   => "M -14 -4 q -9 8 -8 21 M 14 -4 q 9 8 8 21"
  :stuck     => "M -14 -4 l -17 -12 l 11 -15 M 14 -4 l 17 -12 l -11 -15"
  :satisfied => "M -14 -4 q -9 8 -8 21 M 14 -4 q 15 -4 18 -22"
}

table face(mood: Mood) -> Str {
  :waiting   => "M -11 -26 q 4 3 8 0 M 3 -26 q 4 3 8 0 M -2 -16 h 4"
  :stuck     => "M -10 -29 l 6 3 l -6 3 M 10 -29 l -6 3 l 6 3 M -5 -15 q 5 -5 10 0"
  :satisfied => "M -10 -25 q 3 -5 6 0 M 4 -25 q 3 -5 6 0 M -6 -19 q 6 7 12 0"
}

// A bun, a side parting, a bob, curls or a cap.
table hair(style: Int) -> Str {
  0    => "M -19 -26 a 19 20 0 0 1 38 0 q -12 -4 -19 -12 q -7 8 -19 12 M 7 -45 a 7 7 0 1 1 0 1"
  1    => "M -19 -27 a 19 21 0 0 1 38 0 l -7 -10 q -14 7 -26 2 Z"
  2    => "M -21 -12 v -15 a 21 21 0 0 1 42 0 v 15 h -6 v -22 h -30 v 22 Z"
  3    => "M -17 -27 a 7 7 0 0 1 0 -14 a 8 8 0 0 1 11 -6 a 8 8 0 0 1 12 0 a 8 8 0 0 1 11 6 a 7 7 0 0 1 0 14 q -17 -18 -34 0"
  else => "M -18 -33 a 18 15 0 0 1 35 -4 h 11 v 4 Z"
}
