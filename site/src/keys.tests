import test_tabs { css, open_tab }
import ./helpers { opening_belt, shown_belt, shown_readings, type_words, verdicts }

with test_tabs

test "a typed word goes on the belt, and into every reading that crosses it" {
  tab = open_tab("/")
  type_words(tab, "breeze")
  expect shown_belt(tab) == ".EB..ZRMYEE.."
  expect shown_readings(tab) == ["BREEZE", "YE.E.", ".E.ME."]
  expect verdicts(tab) == ["ready", "1 word fits", "1 word fits"]
}

test "leaving out printed letters gives what the README says" {
  (keys, reading) = each(("reeze", "BREREE"), ("brez", "BREZ.E"), ("eze", "BREEZE"))
  tab = open_tab("/")
  type_words(tab, keys)
  expect shown_readings(tab)[0] == reading
}

test "a wrong letter leaves just its own readers stuck, until it's erased" {
  tab = open_tab("/")
  tab.click("Suitcase 13")
  tab.press("x")
  expect verdicts(tab) == ["1 word fits", "stuck", "1 word fits"]
  expect tab.texts(css(".bubble")) == ["weather?", "stuck!", "clothing?"]
  tab.press("backspace")
  expect verdicts(tab) == ["1 word fits", "1 word fits", "1 word fits"]
}

test "the arrows move the cursor, whose suitcase is marked in every word" {
  tab = open_tab("/")
  for key in ["up", "up", "down", "right", "right", "left"] { tab.press(key) }
  expect tab.attribute(css(".board .current"), "aria-label")
    == "Cleo's letter 2, on suitcase 2: blank"
  expect tab.count(css(".board .linked")) == 3
}

test "digits and the browser's shortcuts type nothing" {
  tab = open_tab("/")
  for key in ["7", "ctrl+c", "alt+d", "meta+l"] { tab.press(key) }
  expect shown_belt(tab) == opening_belt
}

test "a click on a figure picks their word, and Ctrl+Z and Ctrl+Shift+Z undo and redo a letter" {
  tab = open_tab("/")
  tab.click(css(".figure.who-2 .person"))
  type_words(tab, "helmet")
  expect shown_belt(tab) == "TEB.L.RMYEEH."
  tab.press("ctrl+z")
  expect shown_belt(tab) == ".EB.L.RMYEEH."
  tab.press("ctrl+shift+z")
  expect shown_belt(tab) == "TEB.L.RMYEEH."
}
