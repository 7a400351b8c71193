import test_tabs { wait }
import ./helpers { add_traveler, open_muted, type_words, verdicts }

with test_tabs

test "leaving in the middle of a run stops it, even for a flight with fewer travelers" {
  tab = open_muted("/?night=1&flight=6")
  tab.press("up")
  tab.click("Run the belt")
  wait(1s)
  tab.click("23:05 from Lisbon")
  type_words(tab, "breeze")
  wait(10s)
  expect verdicts(tab) == ["ready", "1 word fits", "1 word fits"]
}

test "leaving for the draft stops a run, and making changes nothing else in the save" {
  tab = open_muted("/")
  type_words(tab, "breeze yemen helmet ")
  before = tab.stored(:local, "progress") else panic("nothing was saved")
  tab.click("Make a flight")
  add_traveler(tab, "a bird, every 3rd, 1, 7")
  type_words(tab, "penguin ")
  wait(8s)
  expect tab.stored(:local, "progress")?.starts_with(before[..before.size - 1]) == true
}
