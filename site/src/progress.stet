// What the browser remembers between visits.
import storage
import ./play
import ./rules/flights { Flight }
import ./rules/game { Game }
import ./rules/progress { Progress, parse_progress }
import ./rules/puzzle { Puzzle }
import ./rules/saved { SavedGame }

live stored = storage.slot(
  "progress",
  Progress {},
  from_text: parse_progress,
  on.outside_change: play.follow_other_tab(),
)

pub fn latest_flight() -> Flight? { @stored.value.latest }

pub fn resume(flight: Flight, take puzzle: Puzzle) -> Game {
  @stored.value.game_of(flight).resume(puzzle)
}

pub fn is_cleared(flight: Flight) -> Bool { @stored.value.cleared.has(flight.index()) }

// Returns false, and saves nothing, if another tab has saved this flight since this one last heard.
// Whatever it hadn't heard of reaches `play.follow_other_tab` during the call.
pub fn save(flight: Flight, game: Game) -> Bool {
  last_heard = @stored.value.game_of(flight)
  @stored.change(it => {
    if it.game_of(flight) != last_heard { return false }
    it.latest = flight
    it.games[flight.index()] = SavedGame.of(game)
    if game.is_won() and not it.cleared.has(flight.index()) { it.cleared.push(flight.index()) }
    true
  })
}
