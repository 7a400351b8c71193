// The buttons for making a flight.
import icons { Icon }
import ../making
import ./controls { Tool }
import ./traveler_form { TravelerForm }

pub view DraftControls() {
  var is_adding = false

  <div class="controls">
    <Tool label="Undo" icon={icons.undo_2} is_useful={making.can_undo} on.use={making.take_back()}/>
    <Tool label="Redo" icon={icons.redo_2} is_useful={making.can_redo} on.use={making.put_back()}/>
    <button class="grow" disabled={making.draft.is_full()} on.click={@is_adding = true}>
      <Icon name={icons.user_plus}/>"Add a traveler"
    </button>
  </div>
  if @is_adding {
    <TravelerForm title="Add a traveler" on.close={@is_adding = false}/>
  }
}
