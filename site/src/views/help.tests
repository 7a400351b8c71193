import test_tabs { css, open_tab }
import ../helpers { is_inside, open_on_phone, opening_belt, shown_belt, shown_readings, type_words }

with test_tabs

test "the basics are on the page for the first flight only" {
  tab = open_tab("/")
  expect tab.is_visible(css(".basics"))
  tab.click("00:20 from Oslo")
  expect not tab.is_visible(css(".basics"))
}

test "the help explains crossing off" {
  tab = open_tab("/")
  tab.click("How to play")
  expect tab.has_text(css(".help"), "Cross off a word that leads nowhere.")
}

test "typing doesn't reach the belt until the help is closed" {
  tab = open_tab("/")
  tab.click("How to play")
  type_words(tab, "breeze")
  expect shown_belt(tab) == opening_belt
  tab.click("Back to the belt")
  type_words(tab, "breeze")
  expect shown_readings(tab)[0] == "BREEZE"
}

test "on a phone, the help opens with its close button in view, and a tap closes it" {
  set_time_limit(120s)
  phone = open_on_phone("/")
  phone.tap("How to play")
  expect is_inside(phone.bounding_box("Back to the belt"), phone.bounding_box(css("dialog")))
  phone.tap("Back to the belt")
  expect phone.count(css("dialog")) == 0
}
