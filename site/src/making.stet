// The draft, and everything that its maker can do to it.
import extra/undo { History }
import ./progress
import ./rules/belt { Belt, Letter, Place, blank_belt }
import ./rules/cursor { Cursor }
import ./rules/draft { Draft }
import ./rules/finder { Placing }
import ./rules/input { Input }
import ./rules/scene { Scene }
import ./rules/travelers { Traveler }

// A draft may have no travelers, and letters that nobody reads.
type Spot = nowhere | in_word(Cursor) | unread(Place)

pub var draft = progress.saved_draft()
var spot = first_spot()
var history = History<Draft>.new()

pub live scene = @draft.scene()
pub live can_undo = @history.can_undo()
pub live can_redo = @history.can_redo()
pub live cursor: Cursor? = if @spot is :in_word(at) { at } else { none }

pub live place: Place? = match @spot {
  :nowhere => none
  :in_word(at) => at.place(@scene)
  :unread(picked) => picked
}

// Keys work on this, since a maker can change a printed letter.
live unprinted = Scene(@draft.travelers, @draft.letters, blank_belt)

task catch_up {
  restart on progress.saved_draft()

  theirs = progress.saved_draft()
  if theirs == @draft { return }
  @draft = theirs
  @spot = first_spot()
  @history.clear()
}

pub fn perform(input: Input) {
  match input {
    :select(at) => @spot = :in_word(at)
    :pick_suitcase(picked) => pick_suitcase(picked)
    :step_cursor(steps) => if edit @spot is :in_word(at) { at.step(@scene, steps) }
    :turn_cursor(steps) => turn_cursor(steps)
    :go_on => go_on()
    :type_letter(letter) => type_letter(letter)
    :backspace => backspace()
    :write_word(word) => write_word(word)
    :undo => take_back()
    :redo => put_back()
  }
}

fn pick_suitcase(picked: Place) {
  if @draft.unread().has(picked) {
    @spot = :unread(picked)
  } else {
    var at = @cursor else Cursor {}
    at.pick(@scene, picked)
    @spot = :in_word(at)
  }
}

fn turn_cursor(steps: Int) {
  if edit @spot is :in_word(at) { at.turn(@scene, steps) } else { @spot = first_spot() }
}

fn go_on() {
  if edit @spot is :in_word(at) { at.turn_to_unsatisfied(@scene) } else { @spot = first_spot() }
}

fn type_letter(letter: Letter) {
  var at = @cursor else return set_unread(letter)
  next = draft_with(at.type_letter(@unprinted, letter))
  if take_undoable_step(next) { @spot = :in_word(at) }
}

fn backspace() {
  var at = @cursor else return set_unread(none)
  next = draft_with(at.backspace(@unprinted))
  if take_undoable_step(next) { @spot = :in_word(at) }
}

fn write_word(word: Str) {
  at = @cursor else return
  take_undoable_step(draft_with(at.traveler(@scene).write(word, @draft.letters)))
}

fn set_unread(letter: Letter?) {
  picked = @place else return
  var letters = copy @draft.letters
  letters[picked] = letter
  take_undoable_step(draft_with(letters))
}

fn draft_with(letters: Belt) -> Draft {
  var next = copy @draft
  next.reletter(letters)
  next
}

pub fn toggle_printed() {
  picked = @place else return
  var next = copy @draft
  next.toggle_printed(picked)
  take_undoable_step(next)
}

pub fn add(traveler: Traveler) {
  var next = copy @draft
  if next.add(traveler) and take_undoable_step(next) { turn_to(traveler) }
}

pub fn add_found(found: Placing) {
  var next = copy @draft
  if found.add_to(edit next) and take_undoable_step(next) { turn_to(found.traveler) }
}

// This takes a traveler, and not an index, since another tab may change the draft under the form.
pub fn change(before: Traveler, after: Traveler) {
  who = @draft.travelers.find(before) else return
  var next = copy @draft
  if next.change(who, after) and take_undoable_step(next) { turn_to(after) }
}

pub fn remove(who: Int) {
  var next = copy @draft
  next.remove(who)
  take_undoable_step(next)
}

pub fn start_afresh() {
  if take_undoable_step(Draft()) { @spot = :nowhere }
}

fn take_back() {
  var steps = copy @history, next = copy @draft
  if steps.undo(edit next) and save_and_show(next) { @history = steps }
}

fn put_back() {
  var steps = copy @history, next = copy @draft
  if steps.redo(edit next) and save_and_show(next) { @history = steps }
}

fn take_undoable_step(take next: Draft) -> ignorable Bool {
  before = copy @draft
  if not save_and_show(next) { return false }
  if @draft != before { @history.record(before) }
  true
}

// Returns false if another tab got there first, as in play.
fn save_and_show(take next: Draft) -> Bool {
  if not progress.save_draft(@draft, next) { return false }
  if next != @draft { show(next) }
  true
}

// The cursor stays with its traveler, if they're still here.
fn show(take next: Draft) {
  followed = @cursor?.traveler(@scene)
  @draft = next
  match @spot {
    :in_word(at) if @draft.travelers.find_where(one => followed == one) is some(who) =>
      @spot = :in_word(Cursor { ..at, who })
    :unread(picked) => pick_suitcase(picked)
    else => @spot = first_spot()
  }
}

fn turn_to(traveler: Traveler) {
  if @draft.travelers.find(traveler) is some(who) { @spot = :in_word(Cursor { who }) }
}

fn first_spot() -> Spot {
  if @draft.travelers.is_empty() { return :nowhere }
  :in_word(Cursor.at_first_unsatisfied(@draft.scene()))
}
