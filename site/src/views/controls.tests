import random
import test_tabs { BrowserTab, css, open_tab }
import ../helpers { opening_belt, shown_belt, shown_readings, solved_belt, type_words }

with test_tabs

test "Undo and Redo step through the letters that changed, and through clearing" {
  tab = open_tab("/")
  type_words(tab, "bre")
  expect ["Undo", "Redo", "Clear the belt"].all(label => tab.is_disabled(label))
  type_words(tab, "eze")
  tab.click("Clear the belt")
  expect shown_belt(tab) == opening_belt
  tab.click("Undo")
  expect shown_readings(tab)[0] == "BREEZE"
  tab.press("ctrl+z")
  tab.press("ctrl+z")
  expect shown_belt(tab) == opening_belt and tab.is_disabled("Undo")
  tab.click("Redo")
  expect shown_readings(tab)[0] == "BREE.E"
}

test "a hint prints the letter at the cursor, and neither Undo nor Clear removes it" {
  tab = open_tab("/")
  type_words(tab, "brexx")
  tab.click("Suitcase 6")
  tab.click("Hint")
  expect shown_readings(tab)[0] == "BREXZE"
    and tab.has_text(css(".announcement"), "Suitcase 6 is Z.")
  tab.click("Undo")
  expect shown_readings(tab)[0] == "BRE.ZE"
  tab.click("Redo")
  tab.click("Clear the belt")
  expect tab.texts(css(".suitcase.printed")) == ["B", "Z", "R", "M", "Y", "E", "E"]
}

test "Undo and Redo pass over a letter that a hint has corrected" {
  tab = open_tab("/")
  type_in(tab, 4, "n")
  type_in(tab, 2, "x")
  tab.click("Suitcase 2")
  tab.click("Hint")
  expect shown_belt(tab) == ".EBN..RMYEE.."
  tab.click("Undo")
  expect shown_belt(tab) == ".EB...RMYEE.." and tab.is_disabled("Undo")
  tab.click("Redo")
  expect shown_belt(tab) == ".EBN..RMYEE.." and tab.is_disabled("Redo")
}

test "Undo and Redo go through just the belts that differ, whatever is typed, cleared and hinted" {
  set_time_limit(120s)
  var rng = random.new(each(1..=5))
  tab = open_tab("/")
  var model = Timeline { belts: [opening_belt] }, open: List<Int> = [1, 2, 4, 6]
  while rng.choice(open) is some(suitcase) {
    match rng.below(14) {
      0..=4 => {
        letter = if rng.below(2) == 0 { "Q" } else { "X" }
        type_in(tab, suitcase, letter.lower_ascii())
        model.add(lettered(model.belts[model.now], suitcase, letter))
      }
      5..=8 => if model.can_undo() {
        tab.click("Undo")
        model.now -= 1
      }
      9..=11 => if model.can_redo() {
        tab.click("Redo")
        model.now += 1
      }
      12 => if tab.is_enabled("Clear the belt") {
        tab.click("Clear the belt")
        model.add(model.belts[0])
      }
      else => {
        tab.click("Suitcase {suitcase}")
        tab.click("Hint")
        model.print(suitcase)
        open.retain(other => other != suitcase)
      }
    }

    expect shown_belt(tab) == model.belts[model.now]
    expect tab.is_enabled("Undo") == model.can_undo() and tab.is_enabled("Redo") == model.can_redo()
  }
}

// Every belt that Undo and Redo can reach, in order. No belt is the same as the one before it.
type Timeline { belts: List<Text>, now: Int = 0 }

fn Timeline.can_undo(self) -> Bool { @now > 0 }

fn Timeline.can_redo(self) -> Bool { @now < @belts.size - 1 }

fn Timeline.add(edit self, take belt: Text) {
  if belt == @belts[@now] { return }
  @now += 1
  @belts.truncate(@now)
  @belts.push(belt)
}

fn Timeline.print(edit self, suitcase: Int) {
  var printed = Timeline { belts: [] }
  for at, belt in @belts {
    hinted = lettered(belt, suitcase, solved_belt[suitcase - 1..suitcase])
    if printed.belts.last() != hinted { printed.belts.push(hinted) }
    if at == @now { printed.now = printed.belts.size - 1 }
  }

  self = printed
}

fn lettered(belt: Str, suitcase: Int, letter: Str) -> Text {
  "{belt[..suitcase - 1]}{letter}{belt[suitcase..]}"
}

test "hints alone can finish the belt" {
  tab = open_tab("/")
  for _ in 0..7 { tab.click("Hint") }
  expect shown_belt(tab) == solved_belt and tab.is_disabled("Hint")
  expect tab.count(css(".suitcase.printed")) == 13 and tab.is_disabled("Clear the belt")
}

test "the sound stays off once it's turned off" {
  tab = open_tab("/")
  tab.click("Sound is on")
  tab.reload()
  expect tab.is_visible("Sound is off")
}

test "a double click costs one hint" {
  tab = open_tab("/")
  tab.double_click("Hint")
  expect tab.count(css(".suitcase.printed")) == 7
}

fn type_in(tab: BrowserTab, suitcase: Int, key: Str) {
  tab.click("Suitcase {suitcase}")
  tab.press(key)
}
