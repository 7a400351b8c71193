// What the keys of a real keyboard do.
import browser
import widgets/shortcuts { Command }
import ./address
import ./hall
import ./rules/belt { letter_of }
import ./rules/input { Input }

pub const commands: List<Command<Input>> = [
  Command { id: :step_cursor(-1), label: "Previous letter", keys: "left" },
  Command { id: :step_cursor(1), label: "Next letter", keys: "right" },
  Command { id: :turn_cursor(-1), label: "Previous traveler", keys: "up" },
  Command { id: :turn_cursor(1), label: "Next traveler", keys: "down" },
  Command { id: :backspace, label: "Erase", keys: "backspace" },
  Command { id: :go_on, label: "Next unfinished word, or run a finished belt", keys: "enter" },
  Command { id: :undo, label: "Undo", keys: "mod+z" },
  Command { id: :redo, label: "Redo", keys: "mod+shift+z" },
]

var listener = shortcuts.Listener()

pub fn press(event: KeyEvent) {
  if address.screen == :damaged_link { return }
  if event.key == "Enter" and is_on_a_control() { return }

  if @listener.press(event, commands) is some(wanted) {
    hall.perform(wanted)
  } else if letter_of(event.key) is some(letter) and not (event.ctrl or event.meta or event.alt) {
    hall.perform(:type_letter(letter))
  } else {
    return
  }

  focus_the_game()
}

// This takes Enter back from a control. On a cleared flight, the focus belongs to "Next flight".
pub fn focus_the_game() {
  if not hall.is_won { Window.focus("terminal") }
}

// Outside a dialog, the mouse or a finger never leaves the focus on a control for Enter to press.
// Tab still goes on from there. This can't wait for the click, since the page drops one that lands
// on a control that has just moved under the pointer.
pub fn release_pointer(event: PointerEvent) {
  if around_target(event, "dialog") is not none { return }
  match document.query_selector(".farewell .primary") {
    some(way_on) => way_on.focus(prevent_scroll: true)
    none => if document.active_element is some(focused) { focused.blur() }
  }
}

// A button that opens a dialog calls this, so that the focus comes back to it afterward.
pub fn keep_focus(event: PointerEvent) {
  if around_target(event, "button") is some(button) { button.focus(prevent_scroll: true) }
}

fn around_target(event: PointerEvent, selector: Str) -> Element? {
  event_of(event.handle)?.target?.as<Element>()?.closest(selector)
}

// Enter belongs to any control that Tab can reach, for as long as that has the focus.
fn is_on_a_control() -> Bool {
  Window.find("button:not([tabindex]), summary, a", "").any(((_, has_focus)) => has_focus)
}
