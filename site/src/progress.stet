// What the browser remembers between visits. Nothing here changes the screen. play.stet and
// making.stet each have a `catch_up` task, which shows what another tab has saved.
import storage
import ./rules/draft { Draft }
import ./rules/flights { Flight }
import ./rules/game { Game }
import ./rules/progress { Change, SavedWork, Progress, Unsaved, parse_progress }
import ./rules/puzzle { Puzzle }
import ./rules/saved { SavedGame, Trip }

const storage_key: Str = "progress"

live stored = storage.slot(storage_key, Progress {}, from_text: parse_progress)

// After a failed save, the slot ignores other tabs, and `change` won't write over what they save.
// So until a save works, this file listens for them itself.
var unsaved: Unsaved? = none
live other_tabs = storage.watch(storage_key, on.outside_change: join_other_tabs())

live known = @unsaved?.progress else @stored.value

pub fn latest_flight() -> Flight? { @known.latest }

pub fn saved_game(trip: Trip) -> SavedGame { @known.game_of(trip) }

pub fn resume(trip: Trip, take puzzle: Puzzle) -> Game { saved_game(trip).resume(puzzle) }

pub fn saved_draft() -> Draft { @known.draft_or_empty() }

pub fn is_cleared(flight: Flight) -> Bool { @known.cleared.has(flight.index()) }

// There are two ways in to `save`, so that app.stet can say who may use each.
pub fn save_game(trip: Trip, before: Game, after: Game) -> Bool { save(:game(trip, before, after)) }

pub fn save_draft(before: Draft, after: Draft) -> Bool { save(:draft(before, after)) }

// Returns false, and drops the change, if another tab has saved the same game or the draft since
// this one last heard. This tab has heard by then, so it catches up before the page is next drawn.
fn save(change: Change) -> Bool {
  last_heard = @known.replaced_by(change)
  if not change.is_idle() { return write(change, last_heard) }
  read_again()
  @known.replaced_by(change) == last_heard
}

fn write(change: Change, last_heard: SavedWork) -> Bool {
  // Any write can cost another tab the work that it couldn't save, so it takes a real change.
  proved require match change {
    :game(_, before, after) => after != before
    :draft(before, after) => after != before
  }

  retry_unsaved()
  was_up_to_date = @stored.change(it => {
    if it.replaced_by(change) != last_heard { return false }
    it.apply(change)
    true
  })

  note_any_failure()
  was_up_to_date
}

fn read_again() {
  if @unsaved is none { @stored.read_again() } else { join_other_tabs() }
}

fn retry_unsaved() {
  join_other_tabs()
  if @unsaved is some(unsaved) { @stored.set(unsaved.progress) }
}

fn note_any_failure() {
  @unsaved = if @stored.has_failed {
    Unsaved { progress: @stored.value, last_seen: in_storage() }
  } else {
    none
  }
}

fn join_other_tabs() {
  if edit @unsaved is some(unsaved) { unsaved.catch_up(in_storage()) }
}

fn in_storage() -> Progress {
  text = Storage.get(:local, storage_key) else return Progress {}
  parse_progress(text) else Progress {}
}
