// What the keys of a real keyboard do.
import widgets/shortcuts { Command }
import ./address
import ./hall
import ./rules/belt { letter_of }

pub type KeyAction =
  | back
  | forward
  | previous_traveler
  | next_traveler
  | erase
  | go_on
  | undo
  | redo

pub const commands: List<Command<KeyAction>> = [
  Command { id: :back, label: "Previous letter", keys: "left" },
  Command { id: :forward, label: "Next letter", keys: "right" },
  Command { id: :previous_traveler, label: "Previous traveler", keys: "up" },
  Command { id: :next_traveler, label: "Next traveler", keys: "down" },
  Command { id: :erase, label: "Erase", keys: "backspace" },
  Command { id: :go_on, label: "Next unfinished word, or run a finished belt", keys: "enter" },
  Command { id: :undo, label: "Undo", keys: "mod+z" },
  Command { id: :redo, label: "Redo", keys: "mod+shift+z" },
]

var listener = shortcuts.Listener()

pub fn press(event: KeyEvent) {
  if address.screen == :damaged_link { return }
  if event.key == "Enter" and is_on_a_control() { return }

  if @listener.press(event, commands) is some(wanted) {
    perform(wanted)
  } else if letter_of(event.key) is some(letter) and not (event.ctrl or event.meta or event.alt) {
    hall.type_letter(letter)
  } else {
    return
  }

  focus_the_game()
}

// This stops Enter from pressing whichever button was last clicked. On a cleared flight, the focus
// belongs to "Next flight".
pub fn focus_the_game() {
  if not hall.is_won { Window.focus("terminal") }
}

// Enter belongs to any control that Tab can reach, for as long as that has the focus.
fn is_on_a_control() -> Bool {
  Window.find("button:not([tabindex]), summary, a", "").any(((_, has_focus)) => has_focus)
}

fn perform(wanted: KeyAction) {
  match wanted {
    :back => hall.step_cursor(-1)
    :forward => hall.step_cursor(1)
    :previous_traveler => hall.turn_cursor(-1)
    :next_traveler => hall.turn_cursor(1)
    :erase => hall.backspace()
    :go_on => hall.go_on()
    :undo => hall.take_back()
    :redo => hall.put_back()
  }
}
