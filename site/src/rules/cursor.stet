// Where the next letter goes. As in a crossword, the cursor moves along one traveler's word.
import ./belt { Belt, Letter, Place, place_count }
import ./game { Game }
import ./travelers { Traveler }

// `who` is an index into the puzzle's travelers, and `position` is an index into their word.
pub data Cursor { who: Int = 0, position: Int = 0 }

// The start of the first word that isn't finished, or else of the first word.
pub fn Cursor.at_first_unsatisfied(game: Game) -> Cursor {
  Cursor { who: in_turn(game, 0).first_where(who => game.mood(who) != :satisfied) else 0 }
}

pub fn Cursor.traveler(self, game: Game) -> Traveler { game.puzzle.travelers[@who] }

pub fn Cursor.place(self, game: Game) -> Place { @traveler(game).place(@position) }

// Moves along the word, and stops at its ends.
pub fn Cursor.step(edit self, game: Game, steps: Int) {
  @position = (@position + steps).clamp(0, @traveler(game).length - 1)
}

// Moves to the start of another traveler's word, and goes round from the last to the first.
pub fn Cursor.turn(edit self, game: Game, steps: Int) {
  self = Cursor { who: (@who + steps).floor_mod(game.puzzle.travelers.size) }
}

pub fn Cursor.turn_to_unsatisfied(edit self, game: Game) {
  who = in_turn(game, @who + 1).first_where(who => game.mood(who) != :satisfied) else return
  self = Cursor { who }
}

// Moves to a suitcase, and stays with the same traveler if they read it. Picking the suitcase that
// the cursor is already on turns to the next traveler who reads it.
pub fn Cursor.pick(edit self, game: Game, place: Place) {
  first = if place == @place(game) { @who + 1 } else { @who }
  for who in in_turn(game, first) {
    position = game.puzzle.travelers[who].route().find(place) else continue
    self = Cursor { who, position }
    return
  }
}

// Returns the belt with a letter typed at the cursor. Some people type a whole word and others
// leave out what's printed. So on a printed letter, the same letter moves past it, and any other
// goes on the next suitcase that isn't printed.
pub fn Cursor.type_letter(edit self, game: Game, letter: Letter) -> Belt {
  spec here = (old self).place(game)
  claim @who == old @who

  // A word that suits the printed letters goes in a key to a suitcase, and changes no other.
  claim if (game.printed[here] else letter) == letter {
    @position == min(old @position + 1, @traveler(game).length - 1)
      and every place in 0..place_count {
        result[place] == if place == here { some(letter) } else { game.letters[place] }
      }
  }

  var letters = game.letters
  if game.printed[@place(game)] != some(letter) {
    @position = @next_open_position(game) else return letters
    letters[@place(game)] = letter
  }

  @step(game, 1)
  letters
}

// Returns the belt without the player's letter at the cursor, or else without the one before it.
pub fn Cursor.backspace(edit self, game: Game) -> Belt {
  claim @who == old @who and @position <= old @position

  // It erases nothing but the suitcase where the cursor ends up.
  claim every place in 0..place_count {
    result[place] == game.letters[place] or (place == @place(game) and result[place] is none)
  }

  var letters = game.letters
  latest = if letters[@place(game)] is none { @position - 1 } else { @position }
  @position = @open_positions(game).last_where(open => open <= latest) else return letters
  letters[@place(game)] = none
  letters
}

fn Cursor.next_open_position(self, game: Game) -> Int? {
  require 0 <= @position < @traveler(game).length
  claim if game.printed[@place(game)] is none { result == some(@position) }

  @open_positions(game).first_where(open => open >= @position)
}

// The positions in the word whose letters aren't printed.
fn Cursor.open_positions(self, game: Game) -> List<Int> {
  var open = List<Int>()
  for position, place in @traveler(game).route() {
    if game.printed[place] is none { open.push(position) }
  }

  open
}

// Every traveler once, beginning with this one.
fn in_turn(game: Game, first: Int) -> List<Int> {
  count = game.puzzle.travelers.size
  List.filled_by(count, offset => (first + offset) % count)
}
