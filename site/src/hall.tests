import test_tabs { wait }
import ./helpers { add_traveler, cursor_in, open_muted, shown_belt, type_words, verdicts }
import ./rules/charter { panda_code }

with test_tabs

test "leaving in the middle of a run stops it, even for a flight with fewer travelers" {
  tab = open_muted("/?night=1&flight=6")
  tab.press("up")
  tab.click("Run the belt")
  wait(1s)
  tab.click("23:05 from Lisbon")
  type_words(tab, "breeze")
  wait(10s)
  expect verdicts(tab) == ["ready", "1 word fits", "1 word fits"]
}

test "leaving for the draft stops a run, and making changes nothing else in the save" {
  tab = open_muted("/")
  type_words(tab, "breeze yemen helmet ")
  before = tab.stored(:local, "progress") else panic("nothing was saved")
  tab.click("Make a flight")
  add_traveler(tab, "a bird, every 3rd, 1, 7")
  type_words(tab, "penguin ")
  wait(8s)
  expect tab.stored(:local, "progress")?.starts_with(before[..before.size - 1]) == true
}

test "a nightly flight and the draft each keep their own letters, cursor and Undo" {
  tab = open_muted("/")
  type_words(tab, "breeze")
  tab.click("Make a flight")
  expect tab.is_disabled("Undo")
  add_traveler(tab, "a bird, every 3rd, 1, 7")
  type_words(tab, "penguin")
  tab.click("Back to the night")
  expect cursor_in(tab).starts_with("Ada's letter 6,")
  tab.press("ctrl+z")
  expect shown_belt(tab) == ".EB...RMYEE.."
  tab.click("Make a flight")
  expect shown_belt(tab) == "P.IE.NN..G..U"
  tab.press("ctrl+z")
  expect shown_belt(tab) == "P.IE..N..G..U"
}

test "a charter that's left for the draft comes back with its letters, but not its Undo" {
  tab = open_muted("/?c={panda_code}")
  type_words(tab, "penguin")
  expect tab.is_enabled("Undo")
  tab.click("Make a flight")
  tab.back()
  expect shown_belt(tab) == "P.IE.NN.PG..U" and tab.is_disabled("Undo")
}
