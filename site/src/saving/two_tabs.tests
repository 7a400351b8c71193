// Tabs that share a game or the draft, and what becomes of a move in one that's behind.
import test_tabs { css, wait }
import ../helpers {
  add_traveler, cursor_in, open_muted, open_with_draft, shown_belt, shown_readings, type_words,
  verdicts,
}
import ../rules/charter { panda_code }
import ../rules/draft { panda_draft }
import ../rules/flights { first_flight }
import ./shared { Move, make, prepare_for, save_unheard, stored_progress, stored_text, their_game }

with test_tabs

test "tabs on one flight share its letters, and don't disturb a tab on another" {
  (first, second, elsewhere) = (open_muted("/"), open_muted("/"), open_muted("/?night=1&flight=2"))
  type_words(elsewhere, "poppy")
  type_words(first, "breeze")
  type_words(second, "yemen")
  expect shown_readings(first) == ["BREEZE", "YEMEN", ".E.ME."] and first.is_disabled("Undo")
  expect shown_readings(elsewhere)[0] == "POPPY" and not elsewhere.is_disabled("Undo")

  type_words(elsewhere, " japan")
  first.reload()
  expect shown_readings(first)[0] == "BREEZE"
}

test "another tab's move stops a run, and nobody goes home, then or later" {
  (first, second) = (open_muted("/"), open_muted("/"))
  type_words(first, "breeze")
  first.click("Run the belt")
  wait(1s)
  type_words(second, "yemen")
  for pause in [0s, 8s] {
    wait(pause)
    expect first.is_visible("Run the belt") and shown_belt(first) == ".EBN.ZRMYEE.M"
    expect verdicts(first) == ["ready", "ready", "1 word fits"]
    expect cursor_in(first).starts_with("Cleo's letter 1,")
  }
}

test "a hidden tab follows another's move, so the run that it had begun can't erase it" {
  (first, second) = (open_muted("/"), open_muted("/"))
  type_words(first, "breeze")
  first.click("Run the belt")
  first.hide()
  type_words(second, "yemen")
  first.show()
  wait(8s)
  for tab in [first, second] { expect verdicts(tab) == ["ready", "ready", "1 word fits"] }
}

test "a run that ends before a tab hears of another's save doesn't erase it" {
  tab = open_muted("/")
  tab.click("Run the belt")
  theirs = `{"games":[[0,{"letters":".EBN.ZRMYEE.M","hints":[3],"gone_home":[0]}]]}`
  tab.store(:local, "progress", theirs, is_heard: false)
  wait(8s)
  tab.reload()
  expect shown_belt(tab) == ".EBN.ZRMYEE.M" and tab.count(css(".suitcase.printed")) == 7
}

test "no move replaces a game that was saved unheard, and the tab shows that game" {
  move = each(Move.all)
  tab = open_muted("/")
  prepare_for(move, tab)
  save_unheard(tab, first_flight)
  make(move, tab)
  expect stored_progress(tab).games.get(first_flight.index()) == their_game
  expect shown_belt(tab) == their_game.letters and verdicts(tab) == ["home", "stuck", "1 word fits"]
  expect tab.is_visible("Bo is stuck, since nothing on the country list fits “YEXEN”.")
  expect tab.is_disabled("Undo") and tab.is_disabled("Redo")
}

test "no move is disturbed by another flight that was saved unheard" {
  move = each(Move.all)
  (tab, alone) = (open_muted("/"), open_muted("/", browser: "another"))
  for either in [tab, alone] { prepare_for(move, either) }
  save_unheard(tab, first_flight.next())
  for either in [tab, alone] { make(move, either) }
  expect tab.screen() == alone.screen()

  var expected = stored_progress(alone)
  expected.games[first_flight.next().index()] = their_game
  expect stored_progress(tab) == expected
}

test "tabs on one charter share its game, and one that's behind drops its move" {
  (first, second) = (open_muted("/?c={panda_code}"), open_muted("/?c={panda_code}"))
  type_words(first, "penguin")
  expect shown_belt(second) == "P.IE.NN.PG..U"
  first.store(:local, "progress", stored_text(first).replace("P.IE", "PQIE"), is_heard: false)
  first.press("x")
  expect shown_belt(first) == "PQIE.NN.PG..U" and first.is_disabled("Undo")
}

test "tabs share the draft, and one that's behind drops its change" {
  (first, second) = (open_with_draft(panda_draft([])), open_muted("/?make"))
  before = first.stored(:local, "progress")
  second.press("x")
  add_traveler(first, "a job, every 2nd, 13, 3")
  expect shown_readings(second) == ["XENGUIN", "ASXEN", "PANDA", "SUN", "UNE"]
  expect second.is_disabled("Undo")
  first.store(:local, "progress", before, is_heard: false)
  first.press(each("z", "backspace", "ctrl+z"))
  expect shown_readings(first) == ["PENGUIN", "ASPEN", "PANDA", "SUN"] and first.is_disabled("Undo")
  first.reload()
  expect shown_readings(first) == ["PENGUIN", "ASPEN", "PANDA", "SUN"]
}

test "a form that's open does no harm when another tab takes its traveler away" {
  (first, second) = (open_with_draft(panda_draft([])), open_muted("/?make"))
  first.press("up")
  first.click("Change Kofi")
  second.click("Start afresh")
  first.click("Change")
  expect verdicts(first) == [] and verdicts(second) == []
}
