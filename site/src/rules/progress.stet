// Every flight's saved game, as one value.
import json { Json }
import ./flights { Flight }
import ./saved { SavedGame }

// Flights are known here by their index. One stays cleared even if it's played again.
pub data Progress {
  latest: Flight? = none,
  games: Map<Int, SavedGame> = Map(),
  cleared: List<Int> = [],
}

pub Progress is Json

pub fn Progress.game_of(self, flight: Flight) -> SavedGame {
  @games.get(flight.index()) else SavedGame {}
}
