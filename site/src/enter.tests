// What Enter does after the mouse or a finger has been used.
import test_tabs { BrowserTab, css, role }
import ./helpers {
  clear_with, cursor_in, open_muted, open_on_phone, open_with_draft, store_draft, type_words,
}
import ./rules/charter { panda_code }
import ./rules/draft { panda_draft }

with test_tabs

type Screen = flight | charter | cleared_flight | draft
type Gesture = tap | double_click | right_click

const way_on: Str = ".farewell .primary"

test "after a click on any control that Tab can find, Enter does what it does after typing" {
  set_time_limit(180s)
  (screen, tab) = (each(Screen.all), open_muted("/"))
  set_up(tab, screen)
  controls = controls_of(tab)
  expect controls.size >= 12
  for control in controls {
    set_up(tab, screen)
    tab.click(control)
    if tab.count(css("dialog")) > 0 { continue }
    tab.press("enter")
    after_click = tab.screen()

    // This time, the focus is put where it is after typing.
    set_up(tab, screen)
    tab.click(control)
    tab.focus(css(if tab.count(css(way_on)) > 0 { way_on } else { "#terminal" }))
    tab.press("enter")
    expect (control, after_click) == (control, tab.screen())
  }
}

// The keypad shows, and Peek is open.
fn set_up(tab: BrowserTab, screen: Screen) {
  tab.resize(900, 700)
  tab.store(:local, "sound", "false")
  store_draft(tab, panda_draft([1, 9]))
  tab.visit(match screen {
    :flight | :cleared_flight => "/?night=1&flight=1"
    :charter => "/?c={panda_code}"
    :draft => "/?make"
  })

  if screen == :cleared_flight {
    clear_with(tab, "breeze yemen helmet")
  } else {
    tab.click(css("summary"))
  }
}

// The name of each control that Tab reaches. One letter stands for the keypad's 26, and a traveler
// who's on the keypad too is left out.
fn controls_of(tab: BrowserTab) -> List<Text> {
  var names = List<Text>()
  tab.focus(css("#terminal"))
  for _ in 0..tab.count(css(":is(button:enabled, summary, a):not([tabindex])")) {
    tab.press("tab")
    name = tab.name_of(css(":focus"))
    if (name.size > 1 or name == "Q") and tab.count(name) == 1 { names.push(name) }
  }

  names
}

test "it's the same after a tap, a double click or a right click" {
  set_time_limit(120s)
  (gesture, tab) = (each(Gesture.all), open_on_phone("/"))
  for control in [
    role(:button, "Q"),
    css("summary"),
    "23:05 from Lisbon",
    css(".desk .who-0 .about"),
  ] {
    tab.visit("/?night=1&flight=1")
    match gesture {
      :tap => tab.tap(control)
      :double_click => tab.double_click(control)
      :right_click => tab.right_click(control)
    }

    tab.press("enter")
    expect cursor_in(tab).starts_with("Bo's letter 1,")
  }
}

test "a click leaves Tab to go on from that control" {
  tab = open_muted("/")
  tab.click(css("summary"))
  tab.press("tab")
  expect tab.is_focused("BREEZE")
}

test "a tap on a cleared flight gives Enter to Next flight, and doesn't scroll to it" {
  set_time_limit(120s)
  phone = open_on_phone("/?night=1&flight=1")
  type_words(phone, "breeze yemen helmet ")
  phone.tap("Skip ahead")
  phone.tap("23:05 from Lisbon, cleared")
  phone.tap("Suitcase 1")
  expect phone.is_focused("Next flight") and phone.bounding_box(css("header")).y == 0.0
}

test "so does a click on a button that's off" {
  set_time_limit(120s)
  tab = open_muted("/")
  set_up(tab, :cleared_flight)
  tab.point_at(css(".nights"), 10.0, 10.0)
  tab.pointer_down()
  tab.pointer_up()
  expect tab.is_disabled("Previous night") and tab.is_focused("Next flight")
}

test "a dialog that's closed gives the focus back to the button that was clicked, for Enter" {
  set_time_limit(120s)
  tab = open_with_draft(panda_draft([]))
  for (opener, closer) in [
    ("How to play", "Back to the belt"),
    ("Find a word", "Back to the belt"),
    ("Add a traveler", "Cancel"),
    ("Change Ada", "Cancel"),
  ] {
    tab.click(opener)
    tab.click(closer)
    expect tab.is_focused(opener)
    tab.press("enter")
    tab.press("escape")
    expect tab.is_focused(opener)
    tab.press("enter")
    tab.focus(closer)
    tab.press("enter")
    expect tab.is_focused(opener) and tab.count(css("dialog")) == 0
  }
}
