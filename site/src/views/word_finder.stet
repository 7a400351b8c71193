// Lists the words that a new traveler could read on the draft.
import widgets/dialog { Dialog }
import ../focus
import ../making
import ../rules/finder { Placing, find_words }
import ../rules/subjects { Subject }
import ./traveler_form { SubjectField }
import ./wording

// This outlasts the dialog, so that it's quick to undo a word and try the next.
var subject = Subject.animal

pub view WordFinder(modal: focus.modal) {
  live found = find_words(making.draft, @subject)

  fn choose(placing: Placing) {
    making.add_found(placing)
    modal.finish()
  }

  <Dialog class="finder" aria-label="Find a word" on.close={modal.cancel()}>
    <h2>"Find a word"</h2>
    <SubjectField subject={edit @subject}/>
    <p role="status">
      if making.draft.is_full() {
        "There's none, since a flight has seven travelers at most."
      } else if @found.is_empty() {
        "There's none for {@subject.wish}. Try another subject."
      } else {
        "A new traveler could read {@found.size.with_noun("word", "words")}."
      }
    </p>
    <div class="placings" key={@subject}>
      for placing in @found {
        <button on.click={choose(placing)}><PlacedWord placing={placing}/></button>
      }
    </div>
    <button on.click={modal.cancel()}>"Back to the belt"</button>
  </Dialog>
}

view PlacedWord(placing: Placing) {
  <b>"{placing.word} "</b>
  <small>
    "every {wording.ordinal(placing.traveler.interval)} from {placing.traveler.start + 1}, shares {placing.shared}"
  </small>
}
