// The game that's on the screen, and everything that the player can do to it.
import ./rules/belt { Place }
import ./rules/cursor { Cursor }
import ./rules/flights { first_flight }
import ./rules/game { Game }

pub var flight = first_flight
pub var game = Game(@flight.puzzle())
pub var cursor = Cursor {}

pub live traveler = @cursor.traveler(@game)

pub fn select(who: Int, position: Int = 0) { @cursor = Cursor { who, position } }

pub fn pick_suitcase(place: Place) { @cursor.pick(@game, place) }
