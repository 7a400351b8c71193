// Playing on while storage is full, and saving again once there's room.
import json
import random
import test_tabs { css, role, wait }
import ../helpers {
  clear_with, open_muted, open_with_draft, shown_belt, shown_readings, type_words, verdicts,
}
import ../rules/charter { code_of, panda_code }
import ../rules/draft { panda_draft }
import ../rules/flights { first_flight }
import ../rules/progress { Progress }
import ./shared {
  Move, expect_others_in, make, prepare_for, save_unheard, stored_progress, their_game, three_saves,
}

with test_tabs

test "the game can be played when its save is damaged, and storage is full" {
  tab = open_muted("/")
  tab.store(:local, "progress", "[oops")
  tab.reload()
  tab.set_storage_full(true)
  type_words(tab, "breeze yemen helmet ")
  wait(8s)
  expect tab.is_visible("Everyone has gone home.")
}

test "a tab that can't save plays on, until another saves the same flight" {
  tab = open_muted("/")
  type_words(tab, "breeze")
  save_unheard(tab, first_flight.next())
  tab.set_storage_full(true)
  type_words(tab, " yemen")
  expect verdicts(tab) == ["ready", "ready", "1 word fits"]
  expect tab.has_text(role(:alert), "couldn't be saved")
  tab.set_storage_full(false)
  save_unheard(tab, first_flight)
  type_words(tab, " h")
  expect shown_belt(tab) == their_game.letters
  expect stored_progress(tab).games.get(first_flight.index()) == their_game
}

test "a tab that couldn't save does so at its next move, and keeps another tab's flight" {
  first = open_muted("/")
  first.set_storage_full(true)
  type_words(first, "breeze")
  first.set_storage_full(false)
  type_words(open_muted("/?night=1&flight=2"), "poppy")
  type_words(first, " yemen")
  first.reload()
  expect shown_belt(first) == ".EBN.ZRMYEE.M"
  first.click("00:20 from Oslo")
  expect shown_readings(first)[0] == "POPPY"
}

test "once there's room, any move saves just what it would have if storage had never been full" {
  move = each(Move.all)
  (tab, roomy) = (open_muted("/"), open_muted("/", browser: "another"))
  for either in [tab, roomy] {
    for key in ["x", "backspace"] { either.press(key) }
    either.reload()
    either.set_storage_full(either == tab)
    prepare_for(move, either)
    either.set_storage_full(false)
    save_unheard(either, first_flight.next())
    make(move, either)
  }

  expect stored_progress(tab) == stored_progress(roomy) and tab.screen() == roomy.screen()
}

test "no move replaces a game that was saved while this tab couldn't, and the tab shows that game" {
  move = each(Move.all)
  tab = open_muted("/")
  tab.set_storage_full(true)
  prepare_for(move, tab)
  tab.set_storage_full(false)
  tab.store(:local, "progress", three_saves, is_heard: false)
  make(move, tab)
  expect_others_in(stored_progress(tab))
  expect shown_belt(tab) == their_game.letters and tab.is_disabled("Undo")
}

test "a flight that was cleared while storage was full is saved by a move on the next one" {
  tab = open_muted("/")
  tab.set_storage_full(true)
  clear_with(tab, "breeze yemen helmet")
  tab.click("Next flight")
  tab.set_storage_full(false)
  tab.store(:local, "progress", `{"cleared":[5]}`, is_heard: each(true, false))
  tab.press("x")
  tab.visit("/")
  expect tab.address() == "/?night=1&flight=2"
  expect tab.texts(css(".flight.cleared b")) == ["23:05", "05:25"]
  tab.click("23:05 from Lisbon, cleared")
  expect verdicts(tab) == ["home", "home", "home"]
}

test "a charter that couldn't be saved is at the next move, beside what other tabs have saved" {
  tab = open_muted("/?c={panda_code}")
  tab.set_storage_full(true)
  type_words(tab, "pengui")
  expect tab.has_text(role(:alert), "couldn't be saved")
  tab.set_storage_full(false)
  other_charter = open_muted("/?c={code_of(panda_draft([]))}")
  other_charter.press("x")
  type_words(open_muted("/?night=1&flight=2"), "poppy")
  tab.press("n")
  for either in [tab, other_charter] { either.reload() }
  expect shown_readings(tab)[0] == "PENGUIN" and shown_readings(other_charter)[0] == "X......"
  expect shown_readings(open_muted("/"))[0] == "POPPY"
}

test "a draft that couldn't be saved is at the next move, unless another tab has saved one" {
  is_overtaken = each(false, true)
  tab = open_with_draft(panda_draft([]))
  tab.set_storage_full(true)
  type_words(tab, "xx")
  expect tab.has_text(role(:alert), "couldn't be saved")
  tab.set_storage_full(false)
  if is_overtaken { open_muted("/?make").press("z") }
  tab.click("Back to the night")
  type_words(tab, "breeze")
  tab.visit("/?make")
  expect shown_readings(tab)[0] == if is_overtaken { "ZENGUIN" } else { "XXNGUIN" }
}

test "two tabs on three flights agree with a plain model, whenever storage is full" {
  set_time_limit(120s)
  var rng = random.new(each(1..=4))
  tabs = [open_muted("/"), open_muted("/")]

  // Each flight's game is just the letter on suitcase 5, and no letter is typed twice.
  var saved = List.filled(3, u8('.')), shown = List.filled(2, List.filled(3, u8('.')))
  for letter in "ABCDEFGHIJKLMNOPQRSTUVWXYZ".bytes {
    (who, flight, is_full) = (rng.below(2), rng.below(3), rng.below(2) == 0)
    tab = tabs[who]
    if rng.below(8) == 0 {
      tab.reload()
      shown[who] = saved
    }

    tab.click(css(".flight:nth-child({flight + 1})"))
    expect shown_belt(tab)[4] == shown[who][flight]
    tab.click("Suitcase 5")
    tab.set_storage_full(is_full)
    tab.press("{Char(letter)}".lower_ascii())
    tab.set_storage_full(false)
    shown[who][flight] = letter
    for index in 0..3 {
      if is_full or shown[who][index] == saved[index] { continue }
      saved[index] = shown[who][index]
      shown[1 - who][index] = saved[index]
    }

    expect shown_belt(tab)[4] == letter
    expect tab.count(role(:alert), showing: "couldn't be saved") == Int(is_full)
    games = json.decode<Progress>(tab.stored(:local, "progress") else "\{}").games
    for index in 0..3 {
      expect (games.get(index)?.letters[4] else '.') == saved[index]
    }
  }
}
