// A game as it's kept between visits. The puzzle isn't kept, since its flight can build it again.
import json { Json }
import ./belt { Place, parse_belt, place_count, spell }
import ./flights { Flight }
import ./game { Game }
import ./puzzle { Puzzle }
import ./travelers { reads_a_word }

// The flight that a game is saved under.
pub type Trip = nightly(Flight) | charter(CharterKey)

// As a record, this is saved in a pair with its game, so damage to it costs no other charter.
pub data CharterKey { code: Text }
pub CharterKey is Json

pub data SavedGame { letters: Text = "", hints: List<Place> = [], gone_home: List<Int> = [] }
pub SavedGame is Json

pub fn SavedGame.of(game: Game) -> SavedGame {
  SavedGame { letters: spell(game.letters), hints: game.hints(), gone_home: game.gone_home() }
}

// This plays the saved moves by the game's own rules, so even a damaged save can't break them.
pub fn SavedGame.resume(self, take puzzle: Puzzle) -> Game {
  claim result.puzzle == puzzle
  claim every place in 0..place_count {
    result.printed[place]
      == if @hints.has(place) { puzzle.solution[place] } else { puzzle.printed[place] }
  }

  claim every place in 0..place_count {
    if result.printed[place] is none { result.letters[place] == parse_belt(@letters)[place] }
  }

  claim every who, traveler in puzzle.travelers {
    result.is_home[who] == (@gone_home.has(who) and reads_a_word(traveler, result.letters))
  }

  var game = Game(puzzle)
  for at, hint in @hints {
    invariant every place in 0..place_count {
      game.printed[place]
        == if @hints[..at].has(place) {
          game.puzzle.solution[place]
        } else {
          game.puzzle.printed[place]
        }
    }

    game.print_hint(hint)
  }

  game.reletter(parse_belt(@letters))
  game.send_home_among(@gone_home)
  game
}

// A reload loses no letter or hint, and brings nobody back or sends them home.
pub proof fn a_game_resumes_as_it_was_saved(game: Game) {
  claim SavedGame.of(game).resume(game.puzzle) == game
}
