import test_tabs { css, open_tab }
import ../helpers { shown_readings, type_words }

with test_tabs

test "the list gives nothing away until it's opened, and then writes a word at a click" {
  tab = open_tab("/")
  expect not tab.is_visible("BREEZE")
  tab.click("Peek at Ada's word list")
  tab.click("BREEZE")
  expect shown_readings(tab) == ["BREEZE", "YE.E.", ".E.ME."]
}

test "a stuck traveler's list shows what would fit if the player's letters were changed" {
  tab = open_tab("/")
  type_words(tab, " yex")
  tab.click("Peek at Bo's word list")
  expect tab.is_visible("No word fits the letters that are there now.")
  expect tab.texts(css(".clashing .word")) == ["YEMEN"]
  expect tab.texts(css(".ruled-out"))[0].starts_with("BENIN BURMA CHILE CHINA CONGO EGYPT")
  tab.click("YEMEN")
  expect tab.texts(css(".fitting .word")) == ["YEMEN"] and tab.count(css(".clashing")) == 0
}

test "each group has its own words, and the list follows the selected traveler" {
  tab = open_tab("/?night=1&flight=6")
  tab.click(css("summary"))
  expect tab.texts(css(".fitting .word")) == ["RHEA", "WREN"]

  // This vehicle has three letters, and the A in the middle is printed.
  tab.click(css(".board .who-4 .about"))
  tab.press("c")
  expect tab.texts(css(".fitting .word")) == ["CAB", "CAR"]
  expect tab.texts(css(".clashing .word")) == ["VAN"]
  expect tab.texts(css(".ruled-out")) == ["ARK BUS JET TUG"]
}
