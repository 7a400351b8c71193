// Asks for a traveler's subject and route, to add someone or to change them.
import widgets/dialog { Dialog }
import ../focus
import ../making
import ../rules/belt { Place, all_places }
import ../rules/subjects { Subject }
import ../rules/travelers { Traveler }
import ./wording

pub view TravelerForm(title: Str, modal: focus.modal, before: Traveler? = none) {
  var wanted = before else newcomer()

  fn is_free(mark: Place) -> Bool {
    match before {
      some(traveler) => traveler.start == mark or making.draft.who_is_on(mark) is none
      none => making.draft.has_room_on(mark)
    }
  }

  fn finish() {
    if before is some(traveler) { making.change(traveler, @wanted) } else { making.add(@wanted) }
    modal.finish()
  }

  <Dialog aria-label={title} on.close={modal.cancel()}>
    <h2>{title}</h2>
    <form on.submit={finish()}>
      <SubjectField subject={edit @wanted.subject}/>
      <div class="route-fields">
        <label>
          "Mark"
          <select value={@wanted.start + 1} on.change={@wanted.start = value - 1}>
            for mark in all_places {
              <option value={mark + 1} disabled={not is_free(mark)}>"{mark + 1}"</option>
            }
          </select>
        </label>
        <label>
          "Interval"
          <select value={edit @wanted.interval}>
            for interval in 2..=4 {
              <option value={interval}>"every {wording.ordinal(interval)}"</option>
            }
          </select>
        </label>
        <label>
          "Length"
          <select value={edit @wanted.length}>
            for length in 3..=7 { <option value={length}>"{length}"</option> }
          </select>
        </label>
      </div>
      <p class="muted">"They'd read suitcases {wording.numbers_of(@wanted.route())}."</p>
      <footer>
        <button type="button" on.click={modal.cancel()}>"Cancel"</button>
        <button class="primary" disabled={not is_free(@wanted.start)}>
          if before is none { "Add" } else { "Change" }
        </button>
      </footer>
    </form>
  </Dialog>
}

pub view SubjectField(edit subject: Subject) {
  <label>
    "Subject"
    <select value={edit @subject}>
      for choice in Subject.all { <option value={choice.name}>{choice.wish}</option> }
    </select>
  </label>
}

fn newcomer() -> Traveler {
  start = all_places.first_where(mark => making.draft.who_is_on(mark) is none)
    else panic("every mark is taken")
  Traveler { start, interval: 3, length: 5, subject: :animal }
}
