// Where the cursor starts when a game or a draft comes on the screen.
import test_tabs { BrowserTab }
import ./helpers {
  cursor_in, open_muted, open_with_draft, run_through, shown_belt, type_words, verdicts,
}
import ./rules/charter { panda_code }
import ./rules/draft { panda_draft }

with test_tabs

type Arrival = reload | from_another_flight | from_a_charter | heard_from_another_tab | dropped_move

test "however a game arrives, the cursor is on the first traveler who doesn't read a word" {
  set_time_limit(120s)
  (typed, is_run, expected) = each(
    ("breeze", true, "Bo"),
    ("breeze yemen", false, "Cleo"),
    ("breeze yex", false, "Bo"),
    (" yemen", true, "Ada"),
    ("breeze yemen helmet", false, "Ada"),
  )

  (tab, other) = (open_muted("/"), open_muted("/", browser: "another"))
  type_words(other, typed)
  if is_run { run_through(other) }
  for arrival in Arrival.all {
    arrive(tab, arrival, other.stored(:local, "progress"))
    expect shown_belt(tab) == shown_belt(other)
    expect cursor_in(tab).starts_with("{expected}'s letter 1,")
  }
}

// Brings a saved game of the first flight to a tab whose cursor is in the middle of a word.
fn arrive(tab: BrowserTab, arrival: Arrival, save: Str?) {
  tab.store(:local, "progress", none)
  tab.visit(if arrival == :from_a_charter { "/?c={panda_code}" } else { "/?night=1&flight=1" })
  if arrival == :from_another_flight { tab.click("00:20 from Oslo") }
  for key in ["up", "right"] { tab.press(key) }
  tab.store(:local, "progress", save, is_heard: arrival != :dropped_move)
  match arrival {
    :reload => tab.reload()
    :from_another_flight => tab.click("23:05 from Lisbon")
    :from_a_charter => tab.click("Back to the night")
    :heard_from_another_tab => {}
    :dropped_move => tab.press("x")
  }
}

test "on a charter that Back returns to, the cursor is on the first unfinished word" {
  tab = open_muted("/?c={panda_code}")
  type_words(tab, "penguin")
  tab.click("Back to the night")
  tab.back()
  expect cursor_in(tab).starts_with("Hana's letter 1,")
}

test "coming back to a flight, the cursor is on Bo, so typing doesn't spoil Ada's word" {
  tab = open_muted("/")
  type_words(tab, "breeze")
  run_through(tab)
  tab.click("00:20 from Oslo")
  tab.click("23:05 from Lisbon")
  expect cursor_in(tab).starts_with("Bo's letter 1,")
  type_words(tab, "yemen")
  expect shown_belt(tab) == ".EBN.ZRMYEE.M" and verdicts(tab)[0] == "home"
}

test "a tab that catches up with a game has its cursor on the first unfinished word" {
  (first, second) = (open_muted("/"), open_muted("/"))
  type_words(second, "breeze")
  run_through(second)
  expect verdicts(first)[0] == "home" and cursor_in(first).starts_with("Bo's letter 1,")
}

test "a tab that catches up with a draft has its cursor where a reload puts it" {
  (suitcase, expected) = each((5, "Ivo"), (8, "Hana"), (4, "Ada"))
  (tab, other) = (open_with_draft(panda_draft([])), open_muted("/?make"))
  for key in ["up", "right"] { tab.press(key) }
  other.click("Suitcase {suitcase}")
  other.press("backspace")
  expect cursor_in(tab).starts_with("{expected}'s letter 1,")
  tab.reload()
  expect cursor_in(tab).starts_with("{expected}'s letter 1,")
}
