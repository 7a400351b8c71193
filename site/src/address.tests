import test_tabs { css, open_tab, wait }
import ./helpers {
  clear_with, open_muted, opening_belt, shown_belt, shown_readings, type_words, verdicts,
}
import ./rules/charter { code_of, panda_code }
import ./rules/draft { panda_draft }

with test_tabs

test "an address opens its flight, and the night's last leads to the next night" {
  tab = open_muted("/?night=1&flight=6")
  expect shown_readings(tab) == ["..E.", ".E.", ".A.", "....", ".A.", ".....", "...."]

  // The birds are RHEA and WREN, and the vehicles are CAB, CAR and VAN.
  expect verdicts(tab)[0] == "2 words fit" and verdicts(tab)[4] == "3 words fit"
  type_words(tab, "wren red ray beer van deer")
  tab.click("Run the belt")
  wait(8s)
  tab.click("Start night 2")
  expect tab.is_visible("Night 2") and tab.address() == "/?night=2&flight=1"
}

test "an address that names no flight opens the first" {
  tab = open_muted(
    each("/?night=0&flight=1", "/?night=1&flight=7", "/?night=x&flight=", "/?night=366&flight=2")
  )
  expect shown_belt(tab) == opening_belt and tab.is_disabled("Previous night")
}

test "a charter outranks the draft in an address, and its flight is the one to go back to" {
  tab = open_muted("/?make&night=2&flight=3")
  expect tab.is_visible("Add a traveler and type their word, or find a word to start from.")
  tab.click("Back to the night")
  expect tab.address() == "/?night=2&flight=3" and shown_belt(tab) == "..S...LR....."

  tab.visit("/?c={panda_code}&make&night=2&flight=3")
  expect tab.is_visible("Charter") and shown_belt(tab) == "P.......P...."
  tab.click("Back to the night")
  expect tab.address() == "/?night=2&flight=3" and shown_belt(tab) == "..S...LR....."
}

test "a link opens as an unplayed charter, which stays cleared and marks no nightly flight" {
  tab = open_muted("/?night=1&flight=2")
  type_words(tab, "poppy")
  tab.visit("/?c={panda_code}")
  expect tab.is_visible("Charter") and shown_belt(tab) == "P.......P...."
  expect tab.texts(css(".board .wish"))
    == ["a bird", "a tree or flower", "an animal", "a weather word"]
  expect verdicts(tab) == ["3 words fit", "5 words fit", "6 words fit", "8 words fit"]
  tab.click("Suitcase 5")
  tab.click("Hint")
  expect tab.texts(css(".suitcase.printed")) == ["P", "D", "P"]
  clear_with(tab, " sun penguin aspen panda")
  tab.reload()
  expect tab.is_visible("The charter is cleared") and not tab.is_visible("Next flight")
  tab.click("Play it again")
  expect shown_belt(tab) == "P.......P...." and tab.address() == "/?c={panda_code}"

  tab.visit("/")
  expect tab.address() == "/?night=1&flight=2" and shown_readings(tab)[0] == "POPPY"
  expect tab.count(css(".flight.cleared")) == 0
}

test "a link that has two solutions opens, and either clears it" {
  tab = open_muted("/?c={code_of(panda_draft([]))}")
  clear_with(tab, "penguin aspen {each("panda", "manta")} sun")
  expect tab.is_visible("The charter is cleared")
}

test "each charter has its own game, and Back returns to it from the night" {
  tab = open_muted("/?c={panda_code}")
  type_words(tab, "penguin")
  tab.visit("/?c={code_of(panda_draft([9]))}")
  expect shown_belt(tab) == "........P...."
  type_words(tab, "x")
  tab.visit("/?c={panda_code}")
  expect tab.has_text(css(".board .selected"), "a tree or flower")
  tab.click("Back to the night")
  expect shown_belt(tab) == opening_belt and tab.address() == "/?night=1&flight=1"
  tab.back()
  expect shown_belt(tab) == "P.IE.NN.PG..U" and tab.is_visible("Charter")
}

test "a damaged link says so, saves nothing and offers the way back" {
  tab = open_tab(
    each(
      "/?c={panda_code[..panda_code.size - 1]}",
      "/?c={panda_code[..10]}02{panda_code[12..]}",  // That's X on suitcase 5.
      "/?c=",
      "/?c",
      "/?c=%ff%",
      "/?night=1&flight=1&c=7",
    )
  )

  type_words(tab, "breeze ")
  expect tab.is_visible("This link is damaged.") and tab.count(css(".suitcase")) == 0
  expect tab.stored_keys(:local) == []
  tab.click("Back to the night")
  expect shown_belt(tab) == opening_belt
}

test "a damaged link leaves the charter's game untouched" {
  tab = open_muted("/?c={panda_code}")
  type_words(tab, "penguin")
  before = tab.stored(:local, "progress")
  tab.visit("/?c={panda_code[..panda_code.size - 1]}")
  type_words(tab, "xx ")
  expect tab.is_visible("This link is damaged.") and tab.stored(:local, "progress") == before
}
