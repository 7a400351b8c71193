// What the keys of a real keyboard do.
import widgets/shortcuts { Command }
import ./address
import ./focus
import ./hall
import ./rules/belt { letter_of }
import ./rules/input { Input }

pub const commands: List<Command<Input>> = [
  Command { id: :step_cursor(-1), label: "Previous letter", keys: "left" },
  Command { id: :step_cursor(1), label: "Next letter", keys: "right" },
  Command { id: :turn_cursor(-1), label: "Previous traveler", keys: "up" },
  Command { id: :turn_cursor(1), label: "Next traveler", keys: "down" },
  Command { id: :backspace, label: "Erase", keys: "backspace" },
  Command { id: :go_on, label: "Next unfinished word, or run a finished belt", keys: "enter" },
  Command { id: :undo, label: "Undo", keys: "mod+z" },
  Command { id: :redo, label: "Redo", keys: "mod+shift+z" },
]

var listener = shortcuts.Listener()

pub fn press(event: KeyEvent) {
  if address.screen == :damaged_link { return }
  if event.key == "Enter" and focus.is_on_a_control() { return }

  if @listener.press(event, commands) is some(wanted) {
    hall.perform(wanted)
  } else if letter_of(event.key) is some(letter) and not (event.ctrl or event.meta or event.alt) {
    hall.perform(:type_letter(letter))
  } else {
    return
  }

  focus.return_to_game()
}
