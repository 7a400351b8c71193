// A save that's partly or wholly unreadable.
import json
import test_tabs { BrowserTab, css }
import ../helpers {
  clear_with, open_muted, opening_belt, shown_belt, shown_readings, type_words, verdicts,
}
import ../rules/draft { panda_draft }
import ../rules/progress { Progress, parse_progress }
import ./shared { expect_others_in, stored_progress, stored_text, three_saves }

with test_tabs

// The parts of `three_saves` that are about night 323's fourth flight.
const damageable: List<Text> = [
  `"QQQQQQQQQQQQQ"`,
  `[4]`,
  `[1]`,
  `{"letters":"QQQQQQQQQQQQQ","hints":[4],"gone_home":[1]}`,
  `[1935,{"letters":"QQQQQQQQQQQQQ","hints":[4],"gone_home":[1]}]`,
  `1935`,
  `{"night":323,"number":4}`,
]

test "one flight's damaged letters cost no other flight its game or its mark" {
  tab = open_muted("/")
  clear_with(tab, "breeze yemen helmet")
  tab.click("00:20 from Oslo")
  type_words(tab, "poppy")
  letters = json.quote(shown_belt(tab))
  tab.click("01:35 from Nairobi")
  type_words(tab, "dahlia")
  tab.store(:local, "progress", stored_text(tab).replace(letters, "7"), is_heard: false)

  tab.visit("/?night=1&flight=2")
  expect shown_belt(tab) == "PP.......PAT."
  tab.press("x")
  tab.reload()
  expect shown_readings(tab)[0] == "PXPP."
  tab.click("23:05 from Lisbon, cleared")
  expect verdicts(tab) == ["home", "home", "home"]
  tab.click("01:35 from Nairobi")
  expect shown_readings(tab)[0] == "DAHLIA"
}

test "whatever stands in any part of one flight's save, the others' are read" (junk: json.Sample) {
  for part in damageable {
    damaged = three_saves.replace(part, junk.tree().json())
    expect_others_in(parse_progress(damaged) else panic("nothing was read"))
  }
}

test "other flights outlast the next move, even beside a value that strict JSON refuses" {
  set_time_limit(120s)
  junk =
    each("null", "[13]", "1e999", `{"a":1,"a":2}`, `"\ud800"`, "[".repeat(500) + "]".repeat(500))
  tab = open_muted("/")
  for part in damageable { expect_others_outlast(tab, part, junk) }
}

test "other flights outlast a damaged game whose index has become one of theirs" {
  expect_others_outlast(open_muted("/"), "1935", each("0", "2"))
}

fn expect_others_outlast(tab: BrowserTab, part: Str, junk: Str) {
  expect three_saves.contains(part)
  tab.store(:local, "progress", three_saves.replace(part, junk))
  tab.visit("/?night=1&flight=4")
  tab.press("x")
  expect_others_in(stored_progress(tab))
}

test "a damaged game starts afresh, but stays the latest and keeps its mark" {
  tab = open_muted("/")
  tab.store(:local, "progress", three_saves.replace("[4]", "[13]"))
  tab.visit("/")
  expect tab.address() == "/?night=323&flight=4" and shown_belt(tab) == ".P.....A....U"
  expect tab.texts(css(".flight.cleared b")) == ["02:50"]
  tab.press("x")
  expect tab.stored(:local, "progress.replaced") == three_saves.replace("[4]", "[13]")
}

test "a wholly unreadable save is set aside at the next move" {
  unreadable = each("[oops", "7", `{"games":7,"cleared":7}`, three_saves[..150])
  tab = open_muted("/")
  tab.store(:local, "progress", unreadable)
  tab.reload()
  expect shown_belt(tab) == opening_belt
  tab.press("x")
  expect tab.stored(:local, "progress.unread") == unreadable
  expect stored_progress(tab).games.keys() == [0]
}

test "whatever stands in any part of one charter's save, the others' are read" (junk: json.Sample) {
  charters = `"charters":[[{"code":"77"},{"letters":"ZZ"}],[{"code":"88"},{"letters":"YY"}]],`
  save = "\{{charters}{three_saves[1..]}"
  for part in [`"77"`, `{"code":"77"}`, `"ZZ"`, `[{"code":"77"},{"letters":"ZZ"}]`] {
    after = parse_progress(save.replace(part, junk.tree().json())) else panic("nothing was read")
    expect_others_in(after)
    expect after.charters.any((key, game) => key.code == "88" and game.letters == "YY")
  }
}

test "a damaged draft is left out, and costs no flight its game" {
  var whole = json.decode<Progress>(three_saves)
  whole.draft = panda_draft([])
  expect parse_progress(json.encode(whole)) == whole
  for (part, junk) in [
    (`"start":7`, `"start":8`),
    (`"start":7`, `"start":13`),
    (`"bird"`, `"dragon"`),
    (`"printed":[null`, `"printed":[90`),
    (`"letters":[80,`, `"letters":[`),
    (`"letters":[80,`, `"letters":[7,`),
  ] {
    expect parse_progress(json.encode(whole).replace(part, junk))
      == Progress { ..whole, draft: none }
  }
}
