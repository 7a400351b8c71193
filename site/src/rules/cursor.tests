import ./belt { letter_of, spell }
import ./puzzle { sample }
import ./game { Game }

// Returns what a traveler reads after these keys, where "<" is Backspace.
fn after_keys(who: Int, keys: Str) -> Text {
  var game = Game(sample()), cursor = Cursor { who }
  for key in keys.chars {
    letters = match letter_of("{key}") {
      some(letter) => cursor.type_letter(game.scene(), letter)
      none => cursor.backspace(game.scene())
    }

    game.reletter(letters)
  }

  spell(cursor.traveler(game.scene()).reading(game.letters))
}

test "a word is typed whole, and a key that differs from a printed letter skips it" {
  expect after_keys(0, each("coral", "coa")) == "CORAL"
  expect after_keys(2, each("croatia", "roaia")) == "CROATIA"
}

test "a key that matches the printed letter at the cursor only moves past it" {
  expect after_keys(1, "kao") == "KAZOO"
  expect after_keys(1, "kazo") == "KAZO."
}

test "typing past the end changes the last letter, unless that's printed" {
  expect after_keys(1, "kazoox") == "KAZOX"
  expect after_keys(0, "coralx") == "CORAL"
}

test "Backspace erases one letter at a time, and steps over printed ones" {
  expect after_keys(2, "croatia<") == "CROATI."
  expect after_keys(2, "croatia<<<") == "CRO.T.."
  expect after_keys(0, "coral<") == "COR.L"
  expect after_keys(0, "coral<<<<<m") == "M.R.L"
}

test "picking a suitcase again turns to the next traveler who reads it" {
  game = Game(sample())
  var cursor = Cursor {}
  cursor.pick(game.scene(), 6)
  expect cursor == Cursor { who: 0, position: 1 }
  cursor.pick(game.scene(), 6)
  expect cursor == Cursor { who: 1, position: 4 }
  cursor.pick(game.scene(), 6)
  expect cursor == Cursor { who: 2, position: 2 }
  cursor.pick(game.scene(), 6)
  expect cursor == Cursor { who: 0, position: 1 }
}

test "any suitcase can be picked from anywhere" (places: List<Place>) {
  game = Game(sample())
  var cursor = Cursor {}
  for place in places {
    cursor.pick(game.scene(), place)
    expect cursor.place(game.scene()) == place
  }
}

test "turning goes round, and can skip those who are satisfied" {
  var game = Game(sample()), cursor = Cursor { position: 3 }
  cursor.turn(game.scene(), -1)
  expect cursor == Cursor { who: 2 }
  game.reletter(game.puzzle.travelers[0].write("CORAL", game.letters))
  cursor.turn_to_unsatisfied(game.scene())
  expect cursor == Cursor { who: 1 }
}
