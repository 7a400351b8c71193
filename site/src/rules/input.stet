// What a key or a click can ask of the belt, in play and in the draft alike.
import ./belt { Letter, Place }
import ./cursor { Cursor }

pub type Input =
  | select(Cursor)
  | pick_suitcase(Place)
  | step_cursor(steps: Int)
  | turn_cursor(steps: Int)
  | go_on
  | type_letter(Letter)
  | backspace
  | write_word(Text)
  | undo
  | redo
