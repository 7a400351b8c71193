// Undo and Redo. A hint can't be undone, so it may leave a step with nothing to change.
import extra/undo { History }
import ./belt { Belt, place_count }
import ./game { Game }

pub type Direction = back | forward

// The letters that Undo or Redo would bring, and the history after that.
pub data Retraced { letters: Belt, history: History<Belt> }

// Goes as far as the first step that changes the belt, or returns none if no step does.
pub fn retrace(take history: History<Belt>, game: Game, direction: Direction) -> Retraced? {
  claim if result is some(found) {
    any place in 0..place_count {
      game.printed[place] is none and found.letters[place] != game.letters[place]
    }
  }

  var letters = copy game.letters
  loop {
    has_moved = match direction {
      :back => history.undo(edit letters)
      :forward => history.redo(edit letters)
    }

    if not has_moved { return none }
    for place in 0..place_count {
      if game.printed[place] is none and letters[place] != game.letters[place] {
        return Retraced { letters, history }
      }
    }
  }
}
