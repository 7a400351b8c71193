// A game as it's kept between visits. The puzzle isn't kept, since its flight can build it again.
import json { Json }
import ./belt { Place, parse_belt, spell }
import ./game { Game }
import ./puzzle { Puzzle }

pub data SavedGame { letters: Text = "", hints: List<Place> = [], gone_home: List<Int> = [] }
pub SavedGame is Json

pub fn SavedGame.of(game: Game) -> SavedGame {
  SavedGame { letters: spell(game.letters), hints: game.hints(), gone_home: game.gone_home() }
}

// This plays the saved moves by the game's own rules, so even a damaged save can't break them.
pub fn SavedGame.resume(self, take puzzle: Puzzle) -> Game {
  var game = Game(puzzle)
  for place in @hints { game.print_hint(place) }
  game.reletter(parse_belt(@letters))
  game.send_home_among(@gone_home)
  game
}
