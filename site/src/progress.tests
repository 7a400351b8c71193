import json
import random
import test_tabs { BrowserTab, css, role, wait }
import ./helpers {
  clear_with, cursor_in, open_muted, opening_belt, run_through, shown_belt, shown_readings,
  type_words, verdicts,
}
import ./rules/charter { code_of, panda_code }
import ./rules/draft { panda_draft }
import ./rules/flights { first_flight }

with test_tabs

// Everything that a player can do that's saved.
type Move = letter | erase | peeked_word | clear | undo | redo | hint | end_run | play_again

// Things that a player can do that change no letter or hint, and send nobody home.
type Idle = erase_nothing | printed_letter | same_letter | same_word | run_for_nobody

const their_game = SavedGame { letters: ".EBN.ZRMYEE.X", hints: [3], gone_home: [0] }

const three_saves: Str = """
  \{"latest":\{"night":323,"number":4},"cleared":[0,1935,2],"games":[
    [0,\{"letters":".EBN.ZRMYEE.X","hints":[3],"gone_home":[0]}],
    [1935,\{"letters":"QQQQQQQQQQQQQ","hints":[4],"gone_home":[1]}],
    [2,\{"letters":"LDPA.HCL.I.A.","hints":[],"gone_home":[]}]]}
  """

// The parts of `three_saves` that are about night 323's fourth flight.
const damageable: List<Text> = [
  `"QQQQQQQQQQQQQ"`,
  `[4]`,
  `[1]`,
  `{"letters":"QQQQQQQQQQQQQ","hints":[4],"gone_home":[1]}`,
  `[1935,{"letters":"QQQQQQQQQQQQQ","hints":[4],"gone_home":[1]}]`,
  `1935`,
  `{"night":323,"number":4}`,
]

test "letters, hints and those who went home outlast a reload" {
  tab = open_muted("/")
  tab.click("Hint")
  type_words(tab, "breeze")
  tab.click("Run the belt")
  wait(8s)

  // Ada has left, so the cursor has moved on to Bo.
  type_words(tab, "yemen")
  tab.reload()
  expect verdicts(tab) == ["home", "ready", "1 word fits"]
  expect tab.count(css(".suitcase.printed")) == 7
}

test "each flight keeps its own letters, and a new visit opens the last one played" {
  tab = open_muted("/")
  type_words(tab, "breeze")
  tab.click("00:20 from Oslo")
  type_words(tab, "poppy")
  tab.close()

  later = open_muted("/")
  expect shown_readings(later)[0] == "POPPY"
  later.click("23:05 from Lisbon")
  expect shown_readings(later)[0] == "BREEZE"
}

test "a flight stays ticked when it's played again" {
  tab = open_muted("/")
  type_words(tab, "breeze yemen helmet ")
  wait(8s)
  tab.click("Play it again")
  tab.reload()
  expect shown_belt(tab) == opening_belt and tab.texts(css(".flight.cleared b")) == ["23:05"]
}

test "tabs on one flight share its letters, and don't disturb a tab on another" {
  (first, second, elsewhere) = (open_muted("/"), open_muted("/"), open_muted("/?night=1&flight=2"))
  type_words(elsewhere, "poppy")
  type_words(first, "breeze")
  type_words(second, "yemen")
  expect shown_readings(first) == ["BREEZE", "YEMEN", ".E.ME."] and first.is_disabled("Undo")
  expect shown_readings(elsewhere)[0] == "POPPY" and not elsewhere.is_disabled("Undo")

  type_words(elsewhere, " japan")
  first.reload()
  expect shown_readings(first)[0] == "BREEZE"
}

test "a run that ends before a tab hears of another's save doesn't erase it" {
  tab = open_muted("/")
  tab.click("Run the belt")
  theirs = `{"games":[[0,{"letters":".EBN.ZRMYEE.M","hints":[3],"gone_home":[0]}]]}`
  tab.store(:local, "progress", theirs, is_heard: false)
  wait(8s)
  tab.reload()
  expect shown_belt(tab) == ".EBN.ZRMYEE.M" and tab.count(css(".suitcase.printed")) == 7
}

test "no move replaces a game that was saved unheard, and the tab shows that game" {
  move = each(Move.all)
  tab = open_muted("/")
  prepare_for(move, tab)
  save_unheard(tab, first_flight)
  make(move, tab)
  expect stored_progress(tab).games.get(first_flight.index()) == their_game
  expect shown_belt(tab) == their_game.letters and verdicts(tab) == ["home", "stuck", "1 word fits"]
  expect tab.is_visible("Bo is stuck, since nothing on the country list fits “YEXEN”.")
  expect tab.is_disabled("Undo") and tab.is_disabled("Redo")
}

test "no move is disturbed by another flight that was saved unheard" {
  move = each(Move.all)
  (tab, alone) = (open_muted("/"), open_muted("/", browser: "another"))
  for either in [tab, alone] { prepare_for(move, either) }
  save_unheard(tab, first_flight.next())
  for either in [tab, alone] { make(move, either) }
  expect tab.screen() == alone.screen()

  var expected = stored_progress(alone)
  expected.games[first_flight.next().index()] = their_game
  expect stored_progress(tab) == expected
}

fn prepare_for(move: Move, tab: BrowserTab) {
  type_words(tab, "breeze yemen hel")
  match move {
    :redo => tab.click("Undo")
    :peeked_word => tab.click(css("summary"))
    :end_run => tab.click("Run the belt")
    :play_again => { clear_with(tab, "met") }
    else => {}
  }
}

fn make(move: Move, tab: BrowserTab) {
  match move {
    :letter => tab.press("t")
    :erase => tab.press("backspace")
    :peeked_word => tab.click("HELMET")
    :clear => tab.click("Clear the belt")
    :undo => tab.click("Undo")
    :redo => tab.click("Redo")
    :hint => tab.click("Hint")
    :end_run => tab.click("Skip ahead")
    :play_again => tab.click("Play it again")
  }
}

// Another tab saves a game, and the browser hasn't yet told this one.
fn save_unheard(tab: BrowserTab, flight: Flight) {
  var theirs = stored_progress(tab)
  theirs.games[flight.index()] = their_game
  tab.store(:local, "progress", json.encode(theirs), is_heard: false)
}

fn stored_progress(tab: BrowserTab) -> Progress { json.decode<Progress>(stored_text(tab)) }

fn stored_text(tab: BrowserTab) -> Text {
  tab.stored(:local, "progress") else panic("nothing was saved")
}

test "one flight's damaged letters cost no other flight its game or its mark" {
  tab = open_muted("/")
  clear_with(tab, "breeze yemen helmet")
  tab.click("00:20 from Oslo")
  type_words(tab, "poppy")
  letters = json.quote(shown_belt(tab))
  tab.click("01:35 from Nairobi")
  type_words(tab, "dahlia")
  tab.store(:local, "progress", stored_text(tab).replace(letters, "7"), is_heard: false)

  tab.visit("/?night=1&flight=2")
  expect shown_belt(tab) == "PP.......PAT."
  tab.press("x")
  tab.reload()
  expect shown_readings(tab)[0] == "PXPP."
  tab.click("23:05 from Lisbon, cleared")
  expect verdicts(tab) == ["home", "home", "home"]
  tab.click("01:35 from Nairobi")
  expect shown_readings(tab)[0] == "DAHLIA"
}

test "whatever stands in any part of one flight's save, the others' are read" (junk: json.Sample) {
  for part in damageable {
    damaged = three_saves.replace(part, junk.tree().json())
    expect_others_in(parse_progress(damaged) else panic("nothing was read"))
  }
}

test "they outlast the next move, even beside a value that a strict JSON parser refuses" {
  set_time_limit(120s)
  junk =
    each("null", "[13]", "1e999", `{"a":1,"a":2}`, `"\ud800"`, "[".repeat(500) + "]".repeat(500))
  tab = open_muted("/")
  for part in damageable { expect_others_outlast(tab, part, junk) }
}

test "they also outlast a game whose index has been changed to one of theirs" {
  expect_others_outlast(open_muted("/"), "1935", each("0", "2"))
}

fn expect_others_outlast(tab: BrowserTab, part: Str, junk: Str) {
  expect three_saves.contains(part)
  tab.store(:local, "progress", three_saves.replace(part, junk))
  tab.visit("/?night=1&flight=4")
  tab.press("x")
  expect_others_in(stored_progress(tab))
}

fn expect_others_in(after: Progress) {
  before = json.decode<Progress>(three_saves)
  for index in [0, 2] {
    expect after.games.get(index) == before.games.get(index) and after.cleared.has(index)
  }
}

test "a damaged game starts afresh, but stays the latest and keeps its mark" {
  tab = open_muted("/")
  tab.store(:local, "progress", three_saves.replace("[4]", "[13]"))
  tab.visit("/")
  expect tab.address() == "/?night=323&flight=4" and shown_belt(tab) == ".P.....A....U"
  expect tab.texts(css(".flight.cleared b")) == ["02:50"]
  tab.press("x")
  expect tab.stored(:local, "progress.replaced") == three_saves.replace("[4]", "[13]")
}

test "a wholly unreadable save is set aside at the next move" {
  unreadable = each("[oops", "7", `{"games":7,"cleared":7}`, three_saves[..150])
  tab = open_muted("/")
  tab.store(:local, "progress", unreadable)
  tab.reload()
  expect shown_belt(tab) == opening_belt
  tab.press("x")
  expect tab.stored(:local, "progress.unread") == unreadable
  expect stored_progress(tab).games.keys() == [0]
}

test "the game can be played when its save is damaged, and storage is full" {
  tab = open_muted("/")
  tab.store(:local, "progress", "[oops")
  tab.reload()
  tab.set_storage_full(true)
  type_words(tab, "breeze yemen helmet ")
  wait(8s)
  expect tab.is_visible("Everyone has gone home.")
}

test "a tab that can't save plays on, until another saves the same flight" {
  tab = open_muted("/")
  type_words(tab, "breeze")
  save_unheard(tab, first_flight.next())
  tab.set_storage_full(true)
  type_words(tab, " yemen")
  expect verdicts(tab) == ["ready", "ready", "1 word fits"]
  expect tab.has_text(role(:alert), "couldn't be saved")
  tab.set_storage_full(false)
  save_unheard(tab, first_flight)
  type_words(tab, " h")
  expect shown_belt(tab) == their_game.letters
  expect stored_progress(tab).games.get(first_flight.index()) == their_game
}

test "a tab that couldn't save does so at its next move, and keeps another tab's flight" {
  first = open_muted("/")
  first.set_storage_full(true)
  type_words(first, "breeze")
  first.set_storage_full(false)
  type_words(open_muted("/?night=1&flight=2"), "poppy")
  type_words(first, " yemen")
  first.reload()
  expect shown_belt(first) == ".EBN.ZRMYEE.M"
  first.click("00:20 from Oslo")
  expect shown_readings(first)[0] == "POPPY"
}

test "once there's room, any move saves just what it would have if storage had never been full" {
  move = each(Move.all)
  (tab, roomy) = (open_muted("/"), open_muted("/", browser: "another"))
  for either in [tab, roomy] {
    for key in ["x", "backspace"] { either.press(key) }
    either.reload()
    either.set_storage_full(either == tab)
    prepare_for(move, either)
    either.set_storage_full(false)
    save_unheard(either, first_flight.next())
    make(move, either)
  }

  expect stored_progress(tab) == stored_progress(roomy) and tab.screen() == roomy.screen()
}

test "no move replaces a game that was saved while this tab couldn't, and the tab shows that game" {
  move = each(Move.all)
  tab = open_muted("/")
  tab.set_storage_full(true)
  prepare_for(move, tab)
  tab.set_storage_full(false)
  tab.store(:local, "progress", three_saves, is_heard: false)
  make(move, tab)
  expect_others_in(stored_progress(tab))
  expect shown_belt(tab) == their_game.letters and tab.is_disabled("Undo")
}

test "a flight that was cleared while storage was full is saved by a move on the next one" {
  tab = open_muted("/")
  tab.set_storage_full(true)
  clear_with(tab, "breeze yemen helmet")
  tab.click("Next flight")
  tab.set_storage_full(false)
  tab.store(:local, "progress", `{"cleared":[5]}`, is_heard: each(true, false))
  tab.press("x")
  tab.visit("/")
  expect tab.address() == "/?night=1&flight=2"
  expect tab.texts(css(".flight.cleared b")) == ["23:05", "05:25"]
  tab.click("23:05 from Lisbon, cleared")
  expect verdicts(tab) == ["home", "home", "home"]
}

test "Backspace, a printed letter and an empty run in one tab don't erase another's unsaved game" {
  (first, second) = open_with_unsaved_spine()
  second.press("backspace")
  second.click(css(".board .who-1 .about"))
  second.press("s")
  run_through(second)
  expect shown_belt(first) == "CES..PLRI..N."
  first.click(css(".board .who-2 .about"))
  type_words(first, "apron")
  first.reload()
  for tab in [first, second] {
    expect shown_belt(tab) == "CESA.PLRIO.N."
    expect tab.texts(css(".printed[aria-label='Suitcase 1']")) == ["C"]
  }
}

test "a real move in that tab still wins" {
  (first, second) = open_with_unsaved_spine()
  second.click(css(".board .who-2 .about"))
  type_words(second, "apron")
  for tab in [first, second] { expect shown_belt(tab) == "..SA.PLR.O.N." }
}

test "whatever changes nothing stores nothing, not even what this tab couldn't save before" {
  set_time_limit(120s)
  (idle, was_full) = (each(Idle.all), each(false, true))
  (tab, other) = (open_muted("/"), open_muted("/"))
  tab.set_storage_full(was_full)
  prepare_to_idle(idle, tab)

  // This also makes the other flight the latest, if it can be saved.
  other.click("00:20 from Oslo")
  other.set_storage_full(was_full)
  type_words(other, "poppy")
  other.click("23:05 from Lisbon")
  if was_full { type_words(other, " yemen") }
  for either in [tab, other] { either.set_storage_full(false) }

  before = (tab.stored(:local, "progress"), shown_belt(tab), other.screen())
  stay_idle(idle, tab)
  expect (tab.stored(:local, "progress"), shown_belt(tab), other.screen()) == before
}

test "but a tab that's behind catches up at it" {
  set_time_limit(120s)
  (idle, was_full) = (each(Idle.all), each(false, true))
  tab = open_muted("/")
  tab.set_storage_full(was_full)
  prepare_to_idle(idle, tab)
  tab.set_storage_full(false)
  tab.store(:local, "progress", three_saves, is_heard: false)
  stay_idle(idle, tab)
  expect shown_belt(tab) == their_game.letters and stored_text(tab) == three_saves
  expect cursor_in(tab).starts_with("Bo's letter 1,")
}

fn prepare_to_idle(idle: Idle, tab: BrowserTab) {
  type_words(tab, "breeze")
  run_through(tab)
  if idle == :same_word { tab.click(css("summary")) }
}

fn stay_idle(idle: Idle, tab: BrowserTab) {
  tab.click(css(".board .who-0 .about"))
  match idle {
    :erase_nothing => tab.press("backspace")
    :printed_letter => tab.press("b")
    :same_letter => {
      tab.click("Suitcase 6")
      tab.press("z")
    }
    :same_word => tab.click("BREEZE")
    :run_for_nobody => run_through(tab)
  }
}

// Two tabs on one flight. The first has a word and a hint that it couldn't save, and there's room
// now.
fn open_with_unsaved_spine() -> (BrowserTab, BrowserTab) {
  (first, second) = (open_muted("/?night=2&flight=3"), open_muted("/?night=2&flight=3"))
  first.set_storage_full(true)
  first.click(css(".board .who-1 .about"))
  type_words(first, "spine")
  first.click("Hint")
  expect shown_belt(first) == "CES..PLRI..N."
  first.set_storage_full(false)
  (first, second)
}

test "two tabs on three flights agree with a plain model, whenever storage is full" {
  set_time_limit(120s)
  var rng = random.new(each(1..=4))
  tabs = [open_muted("/"), open_muted("/")]

  // Each flight's game is just the letter on suitcase 5, and no letter is typed twice.
  var saved = List.filled(3, u8('.')), shown = List.filled(2, List.filled(3, u8('.')))
  for letter in "ABCDEFGHIJKLMNOPQRSTUVWXYZ".bytes {
    (who, flight, is_full) = (rng.below(2), rng.below(3), rng.below(2) == 0)
    tab = tabs[who]
    if rng.below(8) == 0 {
      tab.reload()
      shown[who] = saved
    }

    tab.click(css(".flight:nth-child({flight + 1})"))
    expect shown_belt(tab)[4] == shown[who][flight]
    tab.click("Suitcase 5")
    tab.set_storage_full(is_full)
    tab.press("{Char(letter)}".lower_ascii())
    tab.set_storage_full(false)
    shown[who][flight] = letter
    for index in 0..3 {
      if is_full or shown[who][index] == saved[index] { continue }
      saved[index] = shown[who][index]
      shown[1 - who][index] = saved[index]
    }

    expect shown_belt(tab)[4] == letter
    expect tab.count(role(:alert), showing: "couldn't be saved") == Int(is_full)
    games = json.decode<Progress>(tab.stored(:local, "progress") else "\{}").games
    for index in 0..3 {
      expect (games.get(index)?.letters[4] else '.') == saved[index]
    }
  }
}

// The other tests would miss a change to how a save is written, if it were read the same new way.
test "a save that's already in someone's browser opens on its own flights" {
  tab = open_muted("/")
  save = """
    \{"latest":\{"night":323,"number":4},"cleared":[1],"games":[
      [0,\{"letters":".EBN.ZRMYEE.X","hints":[3],"gone_home":[0]}],
      [1935,\{"letters":"QQQQQQQQQQQQQ","hints":[],"gone_home":[]}]]}
    """
  tab.store(:local, "progress", save)
  tab.visit("/")
  expect tab.address() == "/?night=323&flight=4" and shown_belt(tab) == "QPQQQQQAQQQQU"
  tab.visit("/?night=1&flight=1")
  expect shown_belt(tab) == ".EBN.ZRMYEE.X" and verdicts(tab) == ["home", "stuck", "1 word fits"]
  expect tab.texts(css(".suitcase.printed")).join("") == "BNRMYEE"
  expect tab.texts(css(".flight.cleared b")) == ["00:20"]
}

test "tabs on one charter share its game, and one that's behind drops its move" {
  (first, second) = (open_muted("/?c={panda_code}"), open_muted("/?c={panda_code}"))
  type_words(first, "penguin")
  expect shown_belt(second) == "P.IE.NN.PG..U"
  first.store(:local, "progress", stored_text(first).replace("P.IE", "PQIE"), is_heard: false)
  first.press("x")
  expect shown_belt(first) == "PQIE.NN.PG..U" and first.is_disabled("Undo")
}

test "a charter that couldn't be saved is at the next move, beside what other tabs have saved" {
  tab = open_muted("/?c={panda_code}")
  tab.set_storage_full(true)
  type_words(tab, "pengui")
  expect tab.has_text(role(:alert), "couldn't be saved")
  tab.set_storage_full(false)
  other_charter = open_muted("/?c={code_of(panda_draft([]))}")
  other_charter.press("x")
  type_words(open_muted("/?night=1&flight=2"), "poppy")
  tab.press("n")
  for either in [tab, other_charter] { either.reload() }
  expect shown_readings(tab)[0] == "PENGUIN" and shown_readings(other_charter)[0] == "X......"
  expect shown_readings(open_muted("/"))[0] == "POPPY"
}

test "whatever stands in any part of one charter's save, the others' are read" (junk: json.Sample) {
  charters = `"charters":[[{"code":"77"},{"letters":"ZZ"}],[{"code":"88"},{"letters":"YY"}]],`
  save = "\{{charters}{three_saves[1..]}"
  for part in [`"77"`, `{"code":"77"}`, `"ZZ"`, `[{"code":"77"},{"letters":"ZZ"}]`] {
    after = parse_progress(save.replace(part, junk.tree().json())) else panic("nothing was read")
    expect_others_in(after)
    expect after.charters.any((key, game) => key.code == "88" and game.letters == "YY")
  }
}

test "a damaged draft is left out, and costs no flight its game" {
  var whole = json.decode<Progress>(three_saves)
  whole.draft = panda_draft([])
  expect parse_progress(json.encode(whole)) == whole
  for (part, junk) in [
    (`"start":7`, `"start":8`),
    (`"start":7`, `"start":13`),
    (`"bird"`, `"dragon"`),
    (`"printed":[null`, `"printed":[90`),
    (`"letters":[80,`, `"letters":[`),
    (`"letters":[80,`, `"letters":[7,`),
  ] {
    expect parse_progress(json.encode(whole).replace(part, junk))
      == Progress { ..whole, draft: none }
  }
}
