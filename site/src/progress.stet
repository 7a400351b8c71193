// What the browser remembers between visits.
import storage
import ./play
import ./rules/draft { Draft }
import ./rules/flights { Flight }
import ./rules/game { Game }
import ./rules/progress { Progress, Unsaved, parse_progress }
import ./rules/puzzle { Puzzle }
import ./rules/saved { SavedGame, Trip }

const storage_key: Str = "progress"

live stored = storage.slot(
  storage_key,
  Progress {},
  from_text: parse_progress,
  on.outside_change: play.follow_other_tab(),
)

// After a failed save, the slot ignores other tabs, and `change` won't write over what they save.
// So until a save works, this file listens for them itself.
var unsaved: Unsaved? = none
live other_tabs = storage.watch(storage_key, on.outside_change: catch_up())

live known = @unsaved?.progress else @stored.value

pub fn latest_flight() -> Flight? { @known.latest }

pub fn resume(trip: Trip, take puzzle: Puzzle) -> Game { @known.game_of(trip).resume(puzzle) }

pub fn saved_draft() -> Draft { @known.draft else Draft() }

pub fn is_cleared(flight: Flight) -> Bool { @known.cleared.has(flight.index()) }

// Returns false, and drops `game`, if another tab has saved this flight since this one last heard.
// Whatever it hadn't heard of reaches `play.follow_other_tab` during the call.
pub fn save(trip: Trip, before: Game, game: Game) -> Bool {
  // Any save can cost another tab the work that it couldn't save, so only a change may make one.
  proved require game != before

  last_heard = @known.game_of(trip)
  retry_unsaved()
  was_up_to_date = @stored.change(it => {
    if it.game_of(trip) != last_heard { return false }
    it.record(trip, SavedGame.of(game), game.is_won())
    true
  })

  note_any_failure()
  was_up_to_date
}

// Returns false, and drops `edited`, if another tab has saved a draft in place of `last_heard`.
pub fn save_draft(last_heard: Draft, edited: Draft) -> Bool {
  proved require edited != last_heard

  retry_unsaved()
  was_up_to_date = @stored.change(it => {
    if (it.draft else Draft()) != last_heard { return false }
    it.draft = edited
    true
  })

  note_any_failure()
  was_up_to_date
}

// These two save nothing. They return false if another tab has saved since this one last heard, and
// this tab then catches up.
pub fn is_up_to_date(trip: Trip) -> Bool {
  last_heard = @known.game_of(trip)
  read_again()
  @known.game_of(trip) == last_heard
}

pub fn is_latest_draft(last_heard: Draft) -> Bool {
  read_again()
  saved_draft() == last_heard
}

fn read_again() {
  if @unsaved is none { @stored.read_again() } else { catch_up() }
}

fn retry_unsaved() {
  catch_up()
  if @unsaved is some(unsaved) { @stored.set(unsaved.progress) }
}

fn note_any_failure() {
  @unsaved = if @stored.has_failed {
    Unsaved { progress: @stored.value, last_seen: in_storage() }
  } else {
    none
  }
}

fn catch_up() {
  if edit @unsaved is some(unsaved) {
    unsaved.catch_up(in_storage())
    play.follow_other_tab()
  }
}

fn in_storage() -> Progress {
  text = Storage.get(:local, storage_key) else return Progress {}
  parse_progress(text) else Progress {}
}
