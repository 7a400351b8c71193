// The game that's on the screen, and everything that the player can do to it.
import ./rules/belt { Belt, Letter, Place }
import ./rules/cursor { Cursor }
import ./rules/flights { first_flight }
import ./rules/game { Game }

pub var flight = first_flight
pub var game = Game(@flight.puzzle())
pub var cursor = Cursor {}

pub live traveler = @cursor.traveler(@game)

pub fn select(who: Int, position: Int = 0) { @cursor = Cursor { who, position } }

pub fn pick_suitcase(place: Place) { @cursor.pick(@game, place) }

pub fn step_cursor(steps: Int) { @cursor.step(@game, steps) }

pub fn turn_cursor(steps: Int) { @cursor.turn(@game, steps) }

pub fn go_on() { @cursor.turn_to_unsatisfied(@game) }

pub fn type_letter(letter: Letter) { reletter(@cursor.type_letter(@game, letter)) }

pub fn backspace() { reletter(@cursor.backspace(@game)) }

fn reletter(letters: Belt) { @game.reletter(letters) }
