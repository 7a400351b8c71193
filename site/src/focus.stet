// Who has the focus, and so what Enter does. Enter belongs to the game, unless Tab or a dialog has
// put the focus on a control. Within Peek, views/word_list.stet passes it from button to button.
import browser
import ./hall

// The ids of the element that hears the game's keys, and of the button that leaves a cleared
// flight.
pub const game_id: Literal = "terminal"
pub const way_on_id: Literal = "way-on"

const right_button = 2

// Enter belongs to any control that Tab can reach, for as long as that has the focus.
pub fn is_on_a_control() -> Bool {
  Window.find("button:not([tabindex]), summary, a", "").any(((_, has_focus)) => has_focus)
}

// This takes Enter back from a control. On a cleared flight, the focus stays with the way on.
pub fn return_to_game() {
  if not hall.is_won { Window.focus(game_id) }
}

// Outside a dialog, the mouse or a finger never leaves the focus on a control for Enter to press.
// Tab still goes on from there. This can't wait for the click, since the page drops one that lands
// on a control that has just moved under the pointer.
//
// A browser keeps quiet about a click on a button that's off, and drops the focus. That only
// matters on a cleared flight, where just a night's buttons can be off, so views/header.css lets a
// click pass through those.
pub fn release_pointer(event: PointerEvent) {
  if around_target(event, "dialog") is not none { return }
  match document.get_element_by_id(way_on_id) {
    some(way_on) => way_on.focus(prevent_scroll: true)
    none => if document.active_element is some(focused) { focused.blur() }
  }
}

// A right click focuses a control too, but the browser's menu may swallow its release. The keyboard
// can also open that menu, and then the focus should stay where Tab put it.
pub fn open_context_menu(event: PointerEvent) {
  if event.button == right_button { release_pointer(event) }
}

// Whether a dialog is open, and where the focus goes as it closes.
pub helper modal() {
  pub var is_open = false

  // The browser gives the focus back to whatever had it, and `release_pointer` has just taken it
  // from the button that was clicked.
  pub fn open(click: PointerEvent) {
    if around_target(click, "button") is some(button) { button.focus(prevent_scroll: true) }
    @is_open = true
  }

  // The focus goes back to the button that opened it.
  pub fn cancel() { @is_open = false }

  // It has done its job, so the next key is for the belt.
  pub fn finish() {
    @is_open = false
    return_to_game()
  }
}

fn around_target(event: PointerEvent, selector: Str) -> Element? {
  event_of(event.handle)?.target?.as<Element>()?.closest(selector)
}
