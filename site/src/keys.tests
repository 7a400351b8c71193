import test_tabs { css, open_tab, role, wait }
import ./helpers {
  clear_with, cursor_in, open_muted, opening_belt, shown_belt, shown_readings, solved_belt, tab_to,
  type_words, verdicts,
}

with test_tabs

test "the board says what each traveler wants and reads" {
  tab = open_tab("/")
  expect tab.texts(css(".board .wish")) == ["a weather word", "a country", "something to wear"]
  expect tab.texts(css(".board .habit"))
    == ["Ada · every 4th from 3", "Bo · every 2nd from 9", "Cleo · every 3rd from 12"]
  expect tab.texts(css(".announcement"))
    == ["Ada starts at suitcase 3 and notices every 4th one. Type a weather word, in 6 letters."]
  expect shown_readings(tab) == ["BRE..E", "YE...", "...ME."]
  expect tab.attribute(css(".board .who-2 .cell:last-child"), "data-place") == "1"
}

test "a typed word goes on the belt, and into every reading that crosses it" {
  tab = open_tab("/")
  type_words(tab, "breeze")
  expect shown_belt(tab) == ".EB..ZRMYEE.."
  expect shown_readings(tab) == ["BREEZE", "YE.E.", ".E.ME."]
  expect verdicts(tab) == ["ready", "1 word fits", "1 word fits"]
}

test "leaving out printed letters gives what the README says" {
  (keys, reading) = each(("reeze", "BREREE"), ("brez", "BREZ.E"), ("eze", "BREEZE"))
  tab = open_tab("/")
  type_words(tab, keys)
  expect shown_readings(tab)[0] == reading
}

test "a wrong letter leaves just its own readers stuck, until it's erased" {
  tab = open_tab("/")
  tab.click("Suitcase 13")
  tab.press("x")
  expect verdicts(tab) == ["1 word fits", "stuck", "1 word fits"]
  expect tab.texts(css(".bubble")) == ["weather?", "stuck!", "clothing?"]
  tab.press("backspace")
  expect verdicts(tab) == ["1 word fits", "1 word fits", "1 word fits"]
}

test "Enter goes on to the next unfinished word, even after a click on a button" {
  tab = open_tab("/")
  tab.click(css(".board .who-1 .about"))
  type_words(tab, "yemen helmet breeze")
  expect shown_belt(tab) == solved_belt
}

test "the arrows move the cursor, whose suitcase is marked in every word" {
  tab = open_tab("/")
  for key in ["up", "up", "down", "right", "right", "left"] { tab.press(key) }
  expect tab.attribute(css(".board .current"), "aria-label")
    == "Cleo's letter 2, on suitcase 2: blank"
  expect tab.count(css(".board .linked")) == 3
}

test "digits and the browser's shortcuts type nothing" {
  tab = open_tab("/")
  for key in ["7", "ctrl+c", "alt+d", "meta+l"] { tab.press(key) }
  expect shown_belt(tab) == opening_belt
}

test "Enter opens the word list when that has the focus, but moves on from a letter's cell" {
  tab = open_tab("/")
  tab.focus(css("summary"))
  tab.press("enter")
  expect tab.is_visible("BREEZE")
  tab.click("Ada's letter 4, on suitcase 2: blank")
  tab.press("enter")
  expect tab.is_visible("YEMEN")
}

test "for someone who asks for less motion, Enter goes on from a cleared flight" {
  tab = open_muted("/")
  tab.set_reduced_motion(true)
  type_words(tab, "breeze yemen helmet ")
  expect tab.is_visible("Everyone has gone home.")
  tab.press("enter")
  expect tab.address() == "/?night=1&flight=2"
}

test "no key but Enter takes the focus from Next flight" {
  game_keys = commands.map(command => command.keys.replace("mod", "ctrl")) + ["a"]
  tab = open_muted("/")
  clear_with(tab, "breeze yemen helmet")
  tab.press(each(game_keys.filter(key => key != "enter")))
  expect tab.is_focused("Next flight")
}

test "Enter after a click on the keypad goes on, but types a key that Tab has reached" {
  set_time_limit(120s)
  tab = open_muted("/")
  tab.resize(900, 700)
  tab.click(css(".board .who-1 .about"))
  for key in ["Y", "E", "M"] { tab.click(role(:button, key)) }
  tab.press("enter")
  expect shown_belt(tab) == "..B...RMYEE.M" and cursor_in(tab).starts_with("Cleo's letter 1,")
  tab_to(tab, role(:button, "Q"))
  tab.press("enter")
  expect shown_belt(tab) == "..B...RMYEEQM"
}

test "Enter after a click on Run, Peek, Sound or Next night doesn't press it again" {
  set_time_limit(120s)
  tab = open_tab("/")
  tab.set_frame_rate(10)
  type_words(tab, "breeze")
  tab.click("Run the belt")
  wait(8s)
  expect cursor_in(tab).starts_with("Bo's")
  tab.press("enter")
  expect tab.is_visible("Run the belt") and cursor_in(tab).starts_with("Cleo's")
  tab.click(css("summary"))
  tab.press("enter")
  expect tab.is_visible(css(".groups")) and cursor_in(tab).starts_with("Bo's")
  tab.click("Sound is on")
  tab.press("enter")
  expect tab.is_visible("Sound is off") and cursor_in(tab).starts_with("Cleo's")
  tab.click("Next night")
  tab.press("enter")
  expect tab.address() == "/?night=2&flight=1"
  tab_to(tab, "Run the belt")
  tab.press("enter")
  expect tab.is_visible("Skip ahead")
}
