import ./belt { Letter }
import ./puzzle { sample }

type Move = write(Place, Letter?) | write_correctly(Place) | hint(Place) | run

test "any game comes back as it was saved" (moves: List<Move>) {
  var game = Game(sample())
  for move in moves {
    var letters = copy game.letters
    match move {
      :write(place, letter) => letters[place] = letter
      :write_correctly(place) => letters[place] = game.puzzle.solution[place]
      :hint(place) => game.print_hint(place)
      :run => game.send_home()
    }

    game.reletter(letters)
    expect SavedGame.of(game).resume(sample()) == game
  }
}

test "a save can't send home someone who has no word, or someone who isn't there" {
  forged = SavedGame { letters: "....C.O...A..", gone_home: [-1, 0, 1, 2, 9] }
  expect forged.resume(sample()).gone_home() == [0]
}
