import test_tabs { css, wait }
import ../helpers { open_muted, opening_belt, shown_belt, shown_readings, type_words, verdicts }

with test_tabs

test "a cleared flight is summed up, and Enter goes on to the next" {
  tab = open_muted("/")
  tab.click("Hint")
  type_words(tab, "breeze yemen helmet ")
  wait(8s)
  expect tab.is_visible("The 23:05 from Lisbon is cleared")
  expect tab.is_visible("You got 17 letters of reading out of 13 suitcases, with 1 hint.")
  tab.press("enter")
  expect tab.address() == "/?night=1&flight=2"
  expect shown_belt(tab) == "PP.......PAT." and tab.is_disabled("Undo")
}

test "playing again starts with no letters and no hints" {
  tab = open_muted("/")
  tab.click("Hint")
  type_words(tab, "breeze yemen helmet ")
  wait(8s)
  tab.click("Play it again")
  expect shown_belt(tab) == opening_belt and tab.count(css(".gone")) == 0
}

test "an address opens its flight, and the night's last leads to the next night" {
  tab = open_muted("/?night=1&flight=6")
  expect shown_readings(tab) == ["..E.", ".E.", ".A.", "....", ".A.", ".....", "...."]

  // The birds are RHEA and WREN, and the vehicles are CAB, CAR and VAN.
  expect verdicts(tab)[0] == "2 words fit" and verdicts(tab)[4] == "3 words fit"
  type_words(tab, "wren red ray beer van deer")
  tab.click("Run the belt")
  wait(8s)
  tab.click("Start night 2")
  expect tab.is_visible("Night 2") and tab.address() == "/?night=2&flight=1"
}

test "an address that names no flight opens the first" {
  tab = open_muted(
    each("/?night=0&flight=1", "/?night=1&flight=7", "/?night=x&flight=", "/?night=366&flight=2")
  )
  expect shown_belt(tab) == opening_belt and tab.is_disabled("Previous night")
}

test "leaving in the middle of a run stops it, even for a flight with fewer travelers" {
  tab = open_muted("/?night=1&flight=6")
  tab.press("up")
  tab.click("Run the belt")
  wait(1s)
  tab.click("23:05 from Lisbon")
  type_words(tab, "breeze")
  wait(10s)
  expect verdicts(tab) == ["ready", "1 word fits", "1 word fits"]
}
