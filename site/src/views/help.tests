import test_tabs { css, open_tab }
import ../helpers { opening_belt, shown_belt, shown_readings, type_words }

with test_tabs

test "the basics are on the page for the first flight only" {
  tab = open_tab("/")
  expect tab.is_visible(css(".basics"))
  tab.click("00:20 from Oslo")
  expect not tab.is_visible(css(".basics"))
}

test "the help explains crossing off" {
  tab = open_tab("/")
  tab.click("How to play")
  expect tab.has_text(css(".help"), "Cross off a word that leads nowhere.")
}

test "typing doesn't reach the belt until the help is closed" {
  tab = open_tab("/")
  tab.click("How to play")
  type_words(tab, "breeze")
  expect shown_belt(tab) == opening_belt
  tab.click("Back to the belt")
  type_words(tab, "breeze")
  expect shown_readings(tab)[0] == "BREEZE"
}
