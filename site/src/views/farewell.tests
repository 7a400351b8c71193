import test_tabs { css, wait }
import ../helpers { open_muted, opening_belt, run_through, shown_belt, type_words }

with test_tabs

test "a cleared flight is summed up, and Enter goes on to the next" {
  tab = open_muted("/")
  tab.click("Hint")
  type_words(tab, "breeze yemen helmet ")
  wait(8s)
  expect tab.is_visible("The 23:05 from Lisbon is cleared")
  expect tab.is_visible("You got 17 letters of reading out of 13 suitcases, with 1 hint.")
  tab.press("enter")
  expect tab.address() == "/?night=1&flight=2"
  expect shown_belt(tab) == "PP.......PAT." and tab.is_disabled("Undo")
}

test "playing again starts with no letters and no hints" {
  tab = open_muted("/")
  tab.click("Hint")
  type_words(tab, "breeze yemen helmet ")
  wait(8s)
  tab.click("Play it again")
  expect shown_belt(tab) == opening_belt and tab.count(css(".gone")) == 0
}

test "the year's last flight has no next night, and leads round to night 1" {
  tab = open_muted("/?night=365&flight=6")
  expect tab.is_disabled("Next night")
  while tab.is_enabled("Hint") { tab.click("Hint") }
  run_through(tab)
  expect tab.is_visible("Start night 1")
  tab.press("enter")
  expect tab.address() == "/?night=1&flight=1" and shown_belt(tab) == opening_belt
}
