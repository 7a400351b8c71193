import test_tabs { css }
import ../helpers { open_muted, open_with_draft, shown_belt, shown_readings }
import ../rules/draft { bird, draft_of, plant, weather }
import ../rules/travelers { Traveler }

with test_tabs

test "a click in Find a word adds the traveler and writes the word, as one step" {
  tab = open_with_draft(draft_of([bird], "P.IE.NN..G..U"))
  tab.click("Find a word")
  tab.type("Subject", "a tree or flower")
  listed = tab.texts(css(".placings button"))
  expect listed.size == 88 and tab.is_visible("A new traveler could read 88 words.")
  expect listed[..4] == [
    "ASPEN every 3rd from 8, shares 3",
    "LINDEN every 4th from 12, shares 3",
    "PINE every 4th from 12, shares 2",
    "PINK every 4th from 12, shares 2",
  ]

  tab.click(listed[0])
  expect shown_belt(tab) == "P.IE.NNA.GS.U"
  tab.press("ctrl+z")
  expect shown_belt(tab) == "P.IE.NN..G..U" and shown_readings(tab) == ["PENGUIN"]
  tab.click("Redo")
  expect shown_readings(tab) == ["PENGUIN", "ASPEN"]
}

test "Find a word says when there's none" {
  tab = open_with_draft(draft_of([bird, plant, weather], "PNIE.NNA.GS.U"))
  tab.click("Find a word")
  tab.type("Subject", "a fruit or vegetable")
  expect tab.is_visible("There's none for a fruit or vegetable. Try another subject.")
}

test "Find a word offers no eighth traveler" {
  tab = open_with_draft(draft_of(List.filled_by(7, start => Traveler { ..weather, start }), ""))
  tab.click("Find a word")
  expect tab.is_visible("There's none, since a flight has seven travelers at most.")
  expect tab.count(css(".placings button")) == 0
}

test "Find a word keeps its subject after its word is undone" {
  tab = open_muted("/?make")
  tab.click("Find a word")
  tab.type("Subject", "a bird")
  tab.click(css(".placings button:first-child"))
  expect shown_readings(tab) == ["AUK"]
  tab.press("ctrl+z")
  expect shown_readings(tab) == []
  tab.click("Find a word")
  expect tab.value("Subject") == "bird"
}
