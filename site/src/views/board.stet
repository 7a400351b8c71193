// The list of travelers, with what each one reads laid out in a straight line.
import icons { Icon }
import ../crossing_off
import ../hall
import ../rules/cursor { Cursor }
import ../rules/travelers { Traveler }
import ./wording

pub view Board() {
  <ol class="board" aria-label="Travelers">
    for who, traveler in hall.scene.travelers key who {
      <li><TravelerCard who={who} traveler={traveler}/></li>
    }
  </ol>
}

pub view TravelerCard(who: Int, traveler: Traveler) {
  live name = wording.name(who)
  live mood = traveler.mood(hall.scene.letters)
  live is_selected = hall.is_selected(who)

  <div class="traveler who-{who} {@mood.name}" class.selected={@is_selected}>
    <button
      class="about plain"
      aria-pressed={@is_selected}
      on.click={hall.perform(:select(Cursor { who }))}
    >
      <strong class="wish">{traveler.subject.wish}</strong>
      <small class="habit">
        "{@name} · every {wording.ordinal(traveler.interval)} from {traveler.start + 1}"
      </small>
    </button>
    <div class="reading">
      for position, place in traveler.route() key position {
        <Cell at={Cursor { who, position }} place={place} reader={@name}/>
      }
    </div>
    <span class="verdict">
      match @mood {
        :waiting => <Prospects count={hall.scene.words_left(who, crossing_off.crosses).size}/>
        :stuck => { <Icon name={icons.circle_x}/> "stuck" }
        :satisfied if hall.is_home(who) => { <Icon name={icons.house}/> "home" }
        :satisfied => { <Icon name={icons.check}/> "ready" }
      }
    </span>
  </div>
}

view Prospects(count: Int) {
  <b>"{count} "</b>
  if count == 1 { "word fits" } else { "words fit" }
}

view Cell(at: Cursor, place: Int, reader: Str) {
  live letter = hall.scene.letters[place]

  <button
    class="cell plain"
    class.printed={hall.scene.printed[place] is not none}
    class.linked={hall.place == place}
    class.current={hall.can_edit and hall.cursor == at}
    data-place={place + 1}
    aria-label="{reader}'s letter {at.position + 1}, on suitcase {place + 1}: {wording.letter_or(@letter, "blank")}"
    tabindex="-1"
    on.click={hall.perform(:select(at))}
  >
    {wording.letter_or(@letter, "")}
  </button>
}
