// Where the focus goes after a click, a tap or a key, and so what Enter does next.
import test_tabs { BrowserTab, css, open_tab, role, wait }
import ./crossing_off { cross_off_each, crossed_off, hanoi, hanoi_belt, lena, peek_at }
import ./helpers {
  clear_with, cursor_in, open_muted, open_on_phone, open_with_draft, shown_belt, solved_belt,
  store_draft, tab_to, type_words, verdicts,
}
import ./keys
import ./rules/charter { panda_code }
import ./rules/draft { bird, draft_of, panda_draft }

with test_tabs

type Screen = flight | charter | cleared_flight | draft
type Gesture = click | double_click | tap | right_click

// A right click presses no control, and these do.
const presses: List<Gesture> = [:click, :double_click, :tap]
const tools: List<Text> = ["Hint", "Undo", "Redo", "Clear the belt"]
const way_on: Str = ".farewell .primary"

test "after a click on any control that Tab can find, Enter does what it does after typing" {
  set_time_limit(720s)
  (screen, tab) = (each(Screen.all), open_muted("/"))
  set_up(tab, screen)
  controls = controls_of(tab)
  expect controls.size >= 12
  for control in controls {
    set_up(tab, screen)
    tab.click(control)
    if tab.count(css("dialog")) > 0 { continue }
    tab.press("enter")
    after_click = tab.screen()

    // This time, the focus is put where it is after typing.
    set_up(tab, screen)
    tab.click(control)
    tab.focus(css(if tab.count(css(way_on)) > 0 { way_on } else { "#terminal" }))
    tab.press("enter")
    expect (control, after_click) == (control, tab.screen())
  }
}

// The keypad shows, and Peek is open.
fn set_up(tab: BrowserTab, screen: Screen) {
  tab.resize(900, 700)
  tab.store(:local, "sound", "false")
  store_draft(tab, panda_draft([1, 9]))
  tab.visit(match screen {
    :flight | :cleared_flight => "/?night=1&flight=1"
    :charter => "/?c={panda_code}"
    :draft => "/?make"
  })

  if screen == :cleared_flight {
    clear_with(tab, "breeze yemen helmet")
  } else {
    tab.click(css("summary"))
  }
}

// The name of each control that Tab reaches. One letter stands for the keypad's 26, and a traveler
// who's on the keypad too is left out.
fn controls_of(tab: BrowserTab) -> List<Text> {
  var names = List<Text>()
  tab.focus(css("#terminal"))
  for _ in 0..tab.count(css(":is(button:enabled, summary, a):not([tabindex])")) {
    tab.press("tab")
    name = tab.name_of(css(":focus"))
    if (name.size > 1 or name == "Q") and tab.count(name) == 1 { names.push(name) }
  }

  names
}

test "Enter goes on to the next word after any kind of click or tap" {
  set_time_limit(120s)
  (gesture, tab) = (each(Gesture.all), open_on_phone("/"))
  for control in [
    role(:button, "Q"),
    css("summary"),
    "23:05 from Lisbon",
    css(".desk .who-0 .about"),
  ] {
    tab.visit("/?night=1&flight=1")
    gesture.make(tab, control)
    tab.press("enter")
    expect cursor_in(tab).starts_with("Bo's letter 1,")
  }
}

test "Enter goes on to the next unfinished word, even after a click on a button" {
  tab = open_tab("/")
  tab.click(css(".board .who-1 .about"))
  type_words(tab, "yemen helmet breeze")
  expect shown_belt(tab) == solved_belt
}

test "Enter after a click on the keypad goes on, but types a key that Tab has reached" {
  set_time_limit(120s)
  tab = open_muted("/")
  tab.resize(900, 700)
  tab.click(css(".board .who-1 .about"))
  for key in ["Y", "E", "M"] { tab.click(role(:button, key)) }
  tab.press("enter")
  expect shown_belt(tab) == "..B...RMYEE.M" and cursor_in(tab).starts_with("Cleo's letter 1,")
  tab_to(tab, role(:button, "Q"))
  tab.press("enter")
  expect shown_belt(tab) == "..B...RMYEEQM"
}

test "Enter after a click on Run, Peek, Sound or Next night doesn't press it again" {
  set_time_limit(120s)
  tab = open_tab("/")
  tab.set_frame_rate(10)
  type_words(tab, "breeze")
  tab.click("Run the belt")
  wait(8s)
  expect cursor_in(tab).starts_with("Bo's")
  tab.press("enter")
  expect tab.is_visible("Run the belt") and cursor_in(tab).starts_with("Cleo's")
  tab.click(css("summary"))
  tab.press("enter")
  expect tab.is_visible(css(".groups")) and cursor_in(tab).starts_with("Bo's")
  tab.click("Sound is on")
  tab.press("enter")
  expect tab.is_visible("Sound is off") and cursor_in(tab).starts_with("Cleo's")
  tab.click("Next night")
  tab.press("enter")
  expect tab.address() == "/?night=2&flight=1"
  tab_to(tab, "Run the belt")
  tab.press("enter")
  expect tab.is_visible("Skip ahead")
}

test "Enter after a click on Hint goes to the next word, but takes a hint after Tab" {
  tab = open_tab("/")
  tab.click("Hint")
  expect shown_belt(tab) == ".EB...RMYEE.."
  tab.press("enter")
  expect shown_belt(tab) == ".EB...RMYEE.." and tab.has_text(css(".board .selected"), "Bo")
  tab_to(tab, "Hint")
  tab.press("enter")
  expect tab.count(css(".suitcase.printed")) == 8
}

test "Enter runs a belt that a click on Hint has finished" {
  tab = open_muted("/")
  type_words(tab, "breeze yemen helme")
  tab.click("Hint")
  tab.press("enter")
  expect tab.is_visible("Skip ahead")
}

test "however a tool is clicked or tapped, Enter then does what it does after typing" {
  set_time_limit(120s)
  (tool, tab) = (role(:button, each(tools)), open_with_every_tool_on())
  each(presses).make(tab, tool)
  before = shown_belt(tab)
  tab.press("enter")
  expect shown_belt(tab) == before and tab.has_text(css(".board .selected"), "Cleo")
}

test "Enter presses any tool that Tab has reached, and can press it again" {
  tool = role(:button, each(tools))
  (tab, clicked) = (open_with_every_tool_on(), open_with_every_tool_on(browser: "another"))
  tab_to(tab, tool)
  for _ in 0..2 {
    if clicked.is_disabled(tool) { break }
    tab.press("enter")
    clicked.click(tool)
    expect shown_belt(tab) == shown_belt(clicked)
  }
}

// The cursor is with Bo, and there are three steps to undo and three to redo.
fn open_with_every_tool_on(browser: Str = "tab") -> BrowserTab {
  tab = open_tab("/", browser: browser)
  type_words(tab, " yeabcdef")
  for _ in 0..3 { tab.press("ctrl+z") }
  tab
}

test "a click, a double click or a tap in Peek acts on one word, and Enter then goes on" {
  set_time_limit(120s)
  (target, belt, crossed) = each(
    ("SINEW", ".WS..ILRN..E.", "SCALP SKULL"),
    ("Cross off SINEW", hanoi_belt, "SCALP SINEW SKULL"),
    ("Bring back SCALP", hanoi_belt, "SKULL"),
  )

  tab = open_muted(hanoi)
  peek_at(tab, lena)
  cross_off_each(tab, "SCALP SKULL")
  each(presses).make(tab, target)
  tab.press("enter")
  expect shown_belt(tab) == belt and tab.has_text(css(".board .selected"), "Mei")
  peek_at(tab, lena)
  expect crossed_off(tab) == crossed
}

test "Enter goes on after a click on a word in a draft's Peek" {
  tab = open_with_draft(panda_draft([]))
  tab.click("Suitcase 13")
  tab.press("backspace")
  peek_at(tab, 2)
  tab.click("PANDA")
  tab.press("enter")
  expect tab.has_text(css(".board .selected"), "Kofi")
}

test "a click takes Enter back from a cross that Tab had reached" {
  tab = open_muted(hanoi)
  peek_at(tab, lena)
  tab.focus("Cross off SCALP")
  tab.click("Cross off SPINE")
  tab.press("enter")
  expect tab.has_text(css(".board .selected"), "Mei") and verdicts(tab)[lena] == "4 words fit"
}

test "Enter opens the word list when that has the focus, but moves on from a letter's cell" {
  tab = open_tab("/")
  tab.focus(css("summary"))
  tab.press("enter")
  expect tab.is_visible("BREEZE")
  tab.click("Ada's letter 4, on suitcase 2: blank")
  tab.press("enter")
  expect tab.is_visible("YEMEN")
}

test "a click leaves Tab to go on from that control" {
  tab = open_muted("/")
  tab.click(css("summary"))
  tab.press("tab")
  expect tab.is_focused("BREEZE")
}

test "for someone who asks for less motion, Enter goes on from a cleared flight" {
  tab = open_muted("/")
  tab.set_reduced_motion(true)
  type_words(tab, "breeze yemen helmet ")
  expect tab.is_visible("Everyone has gone home.")
  tab.press("enter")
  expect tab.address() == "/?night=1&flight=2"
}

test "no key but Enter takes the focus from Next flight" {
  game_keys = keys.commands.map(command => command.keys.replace("mod", "ctrl")) + ["a"]
  tab = open_muted("/")
  clear_with(tab, "breeze yemen helmet")
  tab.press(each(game_keys.filter(key => key != "enter")))
  expect tab.is_focused("Next flight")
}

test "a tap on a cleared flight gives Enter to Next flight, and doesn't scroll to it" {
  set_time_limit(120s)
  phone = open_on_phone("/?night=1&flight=1")
  type_words(phone, "breeze yemen helmet ")
  phone.tap("Skip ahead")
  phone.tap("23:05 from Lisbon, cleared")
  phone.tap("Suitcase 1")
  expect phone.is_focused("Next flight") and phone.bounding_box(css("header")).y == 0.0
}

test "a click on a button that's off leaves a cleared flight's Enter with Next flight" {
  set_time_limit(120s)
  tab = open_muted("/")
  set_up(tab, :cleared_flight)
  tab.point_at(css(".nights"), 10.0, 10.0)
  tab.pointer_down()
  tab.pointer_up()
  expect tab.is_disabled("Previous night") and tab.is_focused("Next flight")
}

test "a dialog that's closed gives the focus back to the button that was clicked, for Enter" {
  set_time_limit(120s)
  tab = open_with_draft(panda_draft([]))
  for (opener, closer) in [
    ("How to play", "Back to the belt"),
    ("Find a word", "Back to the belt"),
    ("Add a traveler", "Cancel"),
    ("Change Ada", "Cancel"),
  ] {
    tab.click(opener)
    tab.click(closer)
    expect tab.is_focused(opener)
    tab.press("enter")
    tab.press("escape")
    expect tab.is_focused(opener)
    tab.press("enter")
    tab.focus(closer)
    tab.press("enter")
    expect tab.is_focused(opener) and tab.count(css("dialog")) == 0
  }
}

test "a dialog that changes the draft gives Enter back to the belt" {
  tab = open_with_draft(draft_of([bird], "P.IE.NN..G..U"))
  (opener, finisher) = each(
    ("Find a word", css(".placings button:first-child")),
    ("Add a traveler", "Add"),
    ("Change Ada", "Change"),
  )

  tab.click(opener)
  tab.click(finisher)
  expect tab.count(css("dialog")) == 0 and tab.is_focused(css("#terminal"))
}

fn Gesture.make(self, tab: BrowserTab, target: Str) {
  match self {
    :click => tab.click(target)
    :double_click => tab.double_click(target)
    :tap => tab.tap(target)
    :right_click => tab.right_click(target)
  }
}
