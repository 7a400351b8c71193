// The buttons for making a flight.
import icons { Icon }
import ../focus
import ../making
import ../rules/draft { Draft }
import ../rules/travelers { Traveler }
import ./controls { Tool, is_first_click }
import ./traveler_form { TravelerForm }
import ./word_finder { WordFinder }
import ./wording

pub view DraftControls() {
  live adding = focus.modal()
  live finding = focus.modal()

  <div class="controls">
    <Tool
      label="Undo"
      icon={icons.undo_2}
      is_useful={making.can_undo}
      on.use={making.perform(:undo)}
    />
    <Tool
      label="Redo"
      icon={icons.redo_2}
      is_useful={making.can_redo}
      on.use={making.perform(:redo)}
    />
    <PrintButton/>
    <button class="grow" disabled={making.draft.is_full()} on.click={@adding.open(event)}>
      <Icon name={icons.user_plus}/>"Add a traveler"
    </button>
    <button class="grow" on.click={@finding.open(event)}>
      <Icon name={icons.search}/>"Find a word"
    </button>
  </div>
  if @finding.is_open { <WordFinder modal={@finding}/> }
  if @adding.is_open {
    <TravelerForm title="Add a traveler" modal={@adding}/>
  }
}

view PrintButton() {
  live is_lettered = making.place is some(place) and making.draft.letters[place] is not none
  live label: Text = match making.place {
    some(place) if making.draft.printed[place] is not none => "Unprint {place + 1}"
    some(place) => "Print {place + 1}"
    none => "Print"
  }

  <button
    class="print"
    data-tip="The player starts with the letters that you print"
    disabled={not @is_lettered}
    on.click={making.toggle_printed()}
  >
    <Icon name={icons.tag}/>{@label}
  </button>
}

pub view TravelerControls() {
  live changing = focus.modal()

  // Who the form was opened for, since another tab may take them away meanwhile.
  var chosen: (Text, Traveler)? = none

  <div class="row lesser">
    if making.cursor is some(cursor) {
      name = wording.name(cursor.who)
      <button
        class="small"
        on.click={
          @chosen = (name, cursor.traveler(making.scene))
          @changing.open(event)
        }
      >
        <Icon name={icons.pencil}/>"Change {name}"
      </button>
      <button class="small" on.click={if is_first_click(event) { making.remove(cursor.who) }}>
        <Icon name={icons.user_minus}/>"Remove {name}"
      </button>
    }
    <button class="small end" disabled={making.draft == Draft()} on.click={making.start_afresh()}>
      <Icon name={icons.eraser}/>"Start afresh"
    </button>
  </div>
  if @changing.is_open and @chosen is some((name, traveler)) {
    <TravelerForm title="Change {name}" before={traveler} modal={@changing}/>
  }
}
