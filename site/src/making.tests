import test_tabs { BrowserTab, css }
import ./helpers {
  add_traveler, cursor_in, describe_traveler, open_muted, open_with_draft, print_or_unprint,
  shown_belt, shown_readings, type_words, verdicts,
}
import ./rules/draft { panda_draft }

with test_tabs

const empty_belt = "............."

test "Make a flight opens an empty carousel, and the draft outlasts leaving and reloading" {
  tab = open_muted("/?night=3&flight=2")
  nightly = tab.screen()
  tab.click("Make a flight")
  for key in ["x", "backspace", "enter", "down", "right", "ctrl+z"] { tab.press(key) }
  expect shown_belt(tab) == empty_belt and verdicts(tab) == []
  add_traveler(tab, "a bird, every 3rd, 1, 7")
  expect verdicts(tab) == ["30 words fit"]
  type_words(tab, "penguin ")
  expect shown_belt(tab) == "P.IE.NN..G..U" and verdicts(tab) == ["ready"]
  expect not tab.is_visible("Hint") and not tab.is_visible("Run the belt")
  tab.click("Back to the night")
  expect tab.screen() == nightly
  tab.click("Make a flight")
  add_traveler(tab, "a tree or flower, every 3rd, 8, 5")
  tab.reload()
  expect shown_readings(tab) == ["PENGUIN", "..PEN"]
  expect tab.has_text(css(".board .selected"), "Hana")
}

test "a mark takes one traveler, and a draft takes seven" {
  tab = open_with_draft(panda_draft([]))
  tab.click("Add a traveler")
  expect tab.texts(css("option[disabled]")) == ["1", "8", "9", "11"]
  tab.click("Cancel")
  for mark in 2..=4 { add_traveler(tab, "a job, every 2nd, {mark}, 3") }
  expect verdicts(tab).size == 7 and tab.is_disabled("Add a traveler")
}

test "a traveler can keep their mark or move to a free one, and the letters stay" {
  tab = open_with_draft(panda_draft([]))
  tab.click("Change Ada")
  expect tab.texts(css("option[disabled]")) == ["8", "9", "11"] and tab.value("Length") == "7"
  describe_traveler(tab, "a tool, every 4th, 13, 4")
  tab.click("Change")
  expect tab.texts(css(".board .selected .habit")) == ["Mei · every 4th from 13"]
  expect verdicts(tab) == ["ready", "ready", "ready", "stuck"]
    and shown_belt(tab) == "PNIEDNNAPGSAU"
  expect tab.is_visible("Mei is stuck, since nothing on the tool list fits “UEAA”.")
}

test "a letter that's left without a reader can be printed, changed and erased" {
  tab = open_with_draft(panda_draft([]))
  tab.click("Suitcase 5")
  tab.click("Remove Ivo")
  expect shown_readings(tab) == ["PENGUIN", "ASPEN", "SUN"] and shown_belt(tab) == "PNIEDNNAPGSAU"
  print_or_unprint(tab, [5])
  tab.press("x")
  expect tab.texts(css(".suitcase.printed")) == ["X"]
  tab.press("backspace")
  expect shown_belt(tab) == "PNIE.NNAPGSAU" and tab.is_disabled("Print 5")
}

test "a suitcase that nobody reads has no Peek, and Enter leaves it for the first word" {
  tab = open_with_draft(panda_draft([]))
  tab.click("Suitcase 5")
  expect tab.is_visible("Peek at Ivo's word list")
  tab.click("Remove Ivo")
  tab.click("Suitcase 5")
  expect tab.is_visible("Nobody reads suitcase 5 yet.") and tab.count(css("summary")) == 0
  before = tab.screen()
  tab.press("right")
  expect tab.screen() == before
  for _ in 0..2 {
    tab.press("enter")
    expect cursor_in(tab).starts_with("Ada's letter 1,")
  }
}

test "the cursor stays with its traveler when Undo and Redo take away and bring back another" {
  tab = open_with_draft(panda_draft([]))
  add_traveler(tab, "a job, every 2nd, 2, 3")
  tab.click(css(".board .who-4 .cell:nth-child(2)"))
  for (key, has_bo) in [("ctrl+z", false), ("ctrl+shift+z", true)] {
    tab.press(key)
    expect tab.is_visible("Bo · every 2nd from 2") == has_bo
    expect cursor_in(tab).starts_with("Kofi's letter 2,")
  }
}

test "Peek groups the words as in play, and a word or a key goes over a printed letter" {
  tab = open_with_draft(panda_draft([9]))
  tab.click("Suitcase 9")
  tab.click("Peek at Ivo's word list")
  expect tab.texts(css(".fitting button")) == ["PANDA"] and tab.count(css(".clashing button")) == 5
  tab.click(css(".ruled-out button", text: "MANTA"))
  expect shown_readings(tab)[2] == "MANTA" and tab.texts(css(".suitcase.printed")) == ["M"]
  type_words(tab, "panda")
  expect shown_readings(tab)[2] == "PANDA" and tab.texts(css(".suitcase.printed")) == ["P"]
}

test "Undo and Redo go through every kind of change, a step at a time" {
  tab = open_with_draft(panda_draft([9]))
  var seen: List<List<Text>> = [shown_draft(tab)]
  for step in 0..8 {
    match step {
      0 => print_or_unprint(tab, [5])
      1 => tab.press("backspace")
      2 => tab.press("x")
      3 => print_or_unprint(tab, [9])
      4 => {
        tab.click("Change Ivo")
        tab.type("Mark", "13")
        tab.click("Change")
      }
      5 => tab.click("Remove Mei")
      6 => add_traveler(tab, "a job, every 2nd, 2, 3")
      else => tab.click("Start afresh")
    }

    expect not seen.has(shown_draft(tab))
    seen.push(shown_draft(tab))
  }

  expect shown_belt(tab) == empty_belt and verdicts(tab) == []
  for button in ["Undo", "Redo"] {
    seen.reverse()
    for expected in seen[1..] {
      tab.click(button)
      expect shown_draft(tab) == expected
    }

    expect tab.is_disabled(button)
  }
}

fn shown_draft(tab: BrowserTab) -> List<Text> {
  [shown_belt(tab)] + tab.texts(css(".suitcase.printed")) + tab.texts(css(".board .about"))
}

test "clicking about a draft at random never breaks the page" {
  set_time_limit(120s)
  tab = open_with_draft(each(Draft(), panda_draft([1, 9])))
  tab.set_frame_rate(10)
  tab.run_random_steps(60)
  expect tab.count(css(".suitcase")) == 13
}
