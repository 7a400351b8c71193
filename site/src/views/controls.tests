import test_tabs { BrowserTab, css, open_tab, wait }
import ../helpers { opening_belt, shown_belt, shown_readings, solved_belt, type_words }

with test_tabs

test "Undo and Redo step through the letters that changed, and through clearing" {
  tab = open_tab("/")
  type_words(tab, "bre")
  expect ["Undo", "Redo", "Clear the belt"].all(label => tab.is_disabled(label))
  type_words(tab, "eze")
  tab.click("Clear the belt")
  expect shown_belt(tab) == opening_belt
  tab.click("Undo")
  expect shown_readings(tab)[0] == "BREEZE"
  tab.press("ctrl+z")
  tab.press("ctrl+z")
  expect shown_belt(tab) == opening_belt and tab.is_disabled("Undo")
  tab.click("Redo")
  expect shown_readings(tab)[0] == "BREE.E"
}

test "a hint prints the letter at the cursor, and neither Undo nor Clear removes it" {
  tab = open_tab("/")
  type_words(tab, "brexx")
  tab.click("Suitcase 6")
  tab.click("Hint")
  expect shown_readings(tab)[0] == "BREXZE"
    and tab.has_text(css(".announcement"), "Suitcase 6 is Z.")
  tab.click("Undo")
  tab.click("Clear the belt")
  expect tab.texts(css(".suitcase.printed")) == ["B", "Z", "R", "M", "Y", "E", "E"]
}

test "hints alone can finish the belt" {
  tab = open_tab("/")
  for _ in 0..7 { tab.click("Hint") }
  expect shown_belt(tab) == solved_belt and tab.is_disabled("Hint")
  expect tab.count(css(".suitcase.printed")) == 13 and tab.is_disabled("Clear the belt")
}

test "a run plays through with the sound on" {
  set_time_limit(120s)
  tab = open_tab("/")
  tab.set_frame_rate(10)
  type_words(tab, "breeze yemen helmet ")
  wait(8s)
  expect tab.is_visible("Sound is on") and tab.is_visible("Everyone has gone home.")
}

test "the sound stays off once it's turned off" {
  tab = open_tab("/")
  tab.click("Sound is on")
  tab.reload()
  expect tab.is_visible("Sound is off")
}

test "a double click costs one hint" {
  tab = open_tab("/")
  tab.double_click("Hint")
  expect tab.count(css(".suitcase.printed")) == 7
}

test "Enter after a click on Hint goes to the next word, but takes a hint after Tab" {
  tab = open_tab("/")
  tab.click("Hint")
  expect shown_belt(tab) == ".EB...RMYEE.."
  tab.press("enter")
  expect shown_belt(tab) == ".EB...RMYEE.." and tab.has_text(css(".board .selected"), "Bo")
  tab_to(tab, "Hint")
  tab.press("enter")
  expect tab.count(css(".suitcase.printed")) == 8
}

fn tab_to(tab: BrowserTab, label: Str) {
  while not tab.is_focused(label) { tab.press("tab") }
}
