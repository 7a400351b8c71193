import test_tabs { css, role, wait }
import ./helpers {
  add_traveler, open_muted, open_with_draft, shown_belt, shown_readings, type_words, verdicts,
}
import ./rules/draft { panda_draft }

with test_tabs

const empty_belt = "............."

test "Make a flight opens an empty carousel, and the draft outlasts leaving and reloading" {
  tab = open_muted("/?night=3&flight=2")
  nightly = tab.screen()
  tab.click("Make a flight")
  for key in ["x", "backspace", "enter", "down", "right", "ctrl+z"] { tab.press(key) }
  expect shown_belt(tab) == empty_belt and verdicts(tab) == []
  add_traveler(tab, "a bird, every 3rd, 1, 7")
  expect verdicts(tab) == ["30 words fit"]
  type_words(tab, "penguin ")
  expect shown_belt(tab) == "P.IE.NN..G..U" and verdicts(tab) == ["ready"]
  expect not tab.is_visible("Hint") and not tab.is_visible("Run the belt")
  tab.click("Back to the night")
  expect tab.screen() == nightly
  tab.click("Make a flight")
  add_traveler(tab, "a tree or flower, every 3rd, 8, 5")
  tab.reload()
  expect shown_readings(tab) == ["PENGUIN", "..PEN"]
  expect tab.has_text(css(".board .selected"), "Hana")
}

test "a mark takes one traveler, and a draft takes seven" {
  tab = open_with_draft(panda_draft([]))
  tab.click("Add a traveler")
  expect tab.texts(css("option[disabled]")) == ["1", "8", "9", "11"]
  tab.click("Cancel")
  for mark in 2..=4 { add_traveler(tab, "a job, every 2nd, {mark}, 3") }
  expect verdicts(tab).size == 7 and tab.is_disabled("Add a traveler")
}

test "leaving for the draft stops a run, and making changes nothing else in the save" {
  tab = open_muted("/")
  type_words(tab, "breeze yemen helmet ")
  before = tab.stored(:local, "progress") else panic("nothing was saved")
  tab.click("Make a flight")
  add_traveler(tab, "a bird, every 3rd, 1, 7")
  type_words(tab, "penguin ")
  wait(8s)
  expect tab.stored(:local, "progress")?.starts_with(before[..before.size - 1]) == true
}

test "tabs share the draft, and one that's behind drops its change" {
  (first, second) = (open_with_draft(panda_draft([])), open_muted("/?make"))
  before = first.stored(:local, "progress")
  second.press("x")
  add_traveler(first, "a job, every 2nd, 13, 3")
  expect shown_readings(second) == ["XENGUIN", "ASXEN", "PANDA", "SUN", "UNE"]
  expect second.is_disabled("Undo")
  first.store(:local, "progress", before, is_heard: false)
  first.press(each("z", "backspace", "ctrl+z"))
  expect shown_readings(first) == ["PENGUIN", "ASPEN", "PANDA", "SUN"] and first.is_disabled("Undo")
  first.reload()
  expect shown_readings(first) == ["PENGUIN", "ASPEN", "PANDA", "SUN"]
}

test "a draft that couldn't be saved is at the next move, unless another tab has saved one" {
  is_overtaken = each(false, true)
  tab = open_with_draft(panda_draft([]))
  tab.set_storage_full(true)
  type_words(tab, "xx")
  expect tab.has_text(role(:alert), "couldn't be saved")
  tab.set_storage_full(false)
  if is_overtaken { open_muted("/?make").press("z") }
  tab.click("Back to the night")
  type_words(tab, "breeze")
  tab.visit("/?make")
  expect shown_readings(tab)[0] == if is_overtaken { "ZENGUIN" } else { "XXNGUIN" }
}
