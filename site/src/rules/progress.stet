// Every flight's saved game, and the draft, as one value.
import json { Json, RawJson }
import ./belt { all_places, parse_belt }
import ./charter { open_charter }
import ./draft { Draft }
import ./flights { Flight, flight_at }
import ./game { Game }
import ./puzzle { Puzzle }
import ./saved { CharterKey, SavedGame, Trip }

// Nightly flights are known here by their index. One stays cleared even if it's played again.
pub data Progress {
  latest: Flight? = none,
  games: Map<Int, SavedGame> = Map(),
  cleared: List<Int> = [],
  charters: Map<CharterKey, SavedGame> = Map(),
  draft: Draft? = none,
}

pub Progress is Json

pub fn Progress.game_of(self, trip: Trip) -> SavedGame {
  match trip {
    :nightly(flight) => @games.get(flight.index()) else SavedGame {}
    :charter(key) => @charters.get(key) else SavedGame {}
  }
}

pub fn Progress.draft_or_empty(self) -> Draft { @draft else Draft() }

pub fn Progress.record(edit self, trip: Trip, game: SavedGame, is_won: Bool) {
  claim every other: Trip {
    @game_of(other) == if other == trip { game } else { (old self).game_of(other) }
  }

  claim @draft == old @draft

  // A charter marks no nightly flight, and never becomes the one that the bare address opens.
  claim if trip is :charter(_) { self == Progress { ..old self, charters: @charters } }

  match trip {
    :nightly(flight) => {
      @latest = flight
      @games[flight.index()] = game
      if is_won and not @cleared.has(flight.index()) { @cleared.push(flight.index()) }
    }
    :charter(key) => @charters[key] = game
  }
}

// What a move does to a game or to the draft. `before` is what the tab had on its screen.
pub type Change = game(trip: Trip, before: Game, after: Game) | draft(before: Draft, after: Draft)

pub fn Change.is_idle(self) -> Bool {
  match self {
    :game(_, before, after) => after == before
    :draft(before, after) => after == before
  }
}

// One game or the draft, as it's saved.
pub type SavedWork = game(SavedGame) | draft(Draft)

pub fn Progress.replaced_by(self, change: Change) -> SavedWork {
  match change {
    :game(trip, _, _) => :game(@game_of(trip))
    :draft(_, _) => :draft(@draft_or_empty())
  }
}

pub fn Progress.apply(edit self, change: Change) {
  match change {
    :game(trip, _, after) => @record(trip, SavedGame.of(after), after.is_won())
    :draft(_, after) => @draft = after
  }
}

// A save whose parts haven't been read yet, so that one can be damaged without the others.
data Parts is Json {
  latest: RawJson? = none,
  games: RawJson? = none,
  cleared: RawJson? = none,
  charters: RawJson? = none,
  draft: RawJson? = none,
}

// Reads a save, leaving out each game or mark that's damaged. Returns none if that's all of it.
pub fn parse_progress(text: Str) -> Progress? {
  if json.try_decode<Progress>(text) is some(whole) { return whole }
  parts = try json.try_decode<Parts>(text)
  var salvaged = Progress {
    latest: readable<Flight>(parts.latest),
    cleared: readable_items<Int>(parts.cleared),
    draft: readable<Draft>(parts.draft),
  }

  for (index, game) in readable_items<(Int, SavedGame)>(parts.games) {
    // A damaged index may name another flight, whose own game is the one with its printed letters.
    if salvaged.games.has(index) and not is_game_of(flight_at(index)?.puzzle(), game) { continue }
    salvaged.games[index] = game
  }

  for (key, game) in readable_items<(CharterKey, SavedGame)>(parts.charters) {
    if salvaged.charters.has(key) and not is_game_of(open_charter(key.code)?.puzzle, game) {
      continue
    }

    salvaged.charters[key] = game
  }

  if salvaged == Progress {} { none } else { salvaged }
}

fn is_game_of(puzzle: Puzzle?, game: SavedGame) -> Bool {
  printed = puzzle?.printed else return false
  letters = parse_belt(game.letters)
  all_places.all(place => printed[place] is none or printed[place] == letters[place])
}

fn readable<T: Json + Owned>(part: RawJson?) -> T? { json.try_decode<T>((try part).text()) }

fn readable_items<T: Json + Owned>(part: RawJson?) -> List<T> {
  items = readable<List<RawJson>>(part) else return []
  items.filter_map(item => readable<T>(item))
}

// A tab's progress that couldn't be saved, and what it last saw in storage.
pub data Unsaved { progress: Progress, last_seen: Progress }

// Takes in what other tabs have saved since then.
pub fn Unsaved.catch_up(edit self, stored: Progress) {
  // A game that another tab has saved wins, and every other game stays as this tab has it.
  claim every index: Int {
    @progress.games.get(index)
      == if stored.games.has(index) and stored.games.get(index) != old @last_seen.games.get(index) {
        stored.games.get(index)
      } else {
        old @progress.games.get(index)
      }
  }

  claim every key: CharterKey {
    @progress.charters.get(key)
      == if stored.charters.has(key)
          and stored.charters.get(key) != old @last_seen.charters.get(key) {
            stored.charters.get(key)
          } else {
            old @progress.charters.get(key)
          }
  }

  claim @progress.draft
    == if stored.draft is not none and stored.draft != old @last_seen.draft {
      stored.draft
    } else {
      old @progress.draft
    }

  claim every index: Int {
    @progress.cleared.has(index) == (old @progress.cleared.has(index) or stored.cleared.has(index))
  }

  claim @last_seen == stored

  for index, game in stored.games {
    if @last_seen.games.get(index) != game { @progress.games[index] = game }
  }

  for key, game in stored.charters {
    if @last_seen.charters.get(key) != game { @progress.charters[key] = game }
  }

  if stored.draft is not none and stored.draft != @last_seen.draft {
    @progress.draft = stored.draft
  }

  // Only a nightly move sets the latest flight, so any other would save this tab's stale one.
  if stored.latest != @last_seen.latest { @progress.latest = stored.latest }
  @progress.cleared += stored.cleared.filter(index => not @progress.cleared.has(index))
  @last_seen = stored
}
