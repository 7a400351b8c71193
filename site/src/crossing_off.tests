import test_tabs { BrowserTab, css }
import ./helpers {
  clear_with, open_muted, open_on_phone, open_with_draft, shown_belt, shown_readings, type_words,
  verdicts,
}
import ./rules/charter { panda_code }
import ./rules/draft { panda_draft }

with test_tabs

// Night 2's third flight has Kofi, Lena, Mei and Nico.
pub const hanoi: Str = "/?night=2&flight=3"
pub const hanoi_belt: Str = "..S...LR....."
pub const lena = 1
const mei = 2
const nico = 3

test "a crossed-off word leaves the count, and the belt, the save and Undo stay as they were" {
  tab = open_muted(hanoi)
  peek_at(tab, lena)
  expect shown_belt(tab) == hanoi_belt and verdicts(tab)[lena] == "5 words fit"
  tab.click("SCALP")
  expect shown_belt(tab) == ".PS..CLRA..L."
  tab.click("Undo")
  save = tab.stored(:local, "progress")
  cross_off_each(tab, "SCALP")
  expect verdicts(tab)[lena] == "4 words fit"
  expect fitting(tab) == "SINEW SINUS SKULL SPINE" and crossed_off(tab) == "SCALP"
  expect shown_belt(tab) == hanoi_belt and tab.stored(:local, "progress") == save
  expect tab.is_disabled("Undo") and not tab.is_disabled("Redo")
}

test "crossed-off words are in alphabetical order, and bringing one back isn't a move" {
  tab = open_muted(hanoi)
  peek_at(tab, lena)
  for button in ["SCALP", "Undo"] { tab.click(button) }
  save = tab.stored(:local, "progress")
  cross_off_each(tab, "SCALP SKULL SINUS SINEW")
  expect verdicts(tab)[lena] == "1 word fits" and crossed_off(tab) == "SCALP SINEW SINUS SKULL"
  tab.click("Bring back SINUS")
  expect verdicts(tab)[lena] == "2 words fit" and shown_belt(tab) == hanoi_belt
  expect tab.stored(:local, "progress") == save and tab.is_disabled("Undo")
}

test "crosses outlast a word, Clear, Undo and Redo, and only those that fit change the count" {
  tab = open_muted(hanoi)
  peek_at(tab, lena)
  cross_off_each(tab, "SCALP SKULL SINEW")
  peek_at(tab, nico)
  expect verdicts(tab)[nico] == "6 words fit"
  cross_off_each(tab, "LAMB LARK")
  expect verdicts(tab)[nico] == "4 words fit"
  peek_at(tab, lena)
  tab.click("SPINE")
  tab.press("enter")
  expect shown_belt(tab) == ".ES..PLRI..N." and tab.has_text(css(".board .selected"), "Mei")
  peek_at(tab, nico)
  expect verdicts(tab)[nico] == "2 words fit"
  expect fitting(tab) == "LING LION" and clashing(tab) == "LOON LYNX"
  expect tab.texts(css(".groups h2")) == [
    "Fit the belt",
    "Would change letters that you placed",
    "Ruled out by printed letters",
    "Crossed off",
  ]

  cross_off_each(tab, "LOON")
  expect verdicts(tab)[nico] == "2 words fit"
  for (button, count) in [("Clear the belt", 3), ("Undo", 2), ("Redo", 3)] {
    tab.click(button)
    expect verdicts(tab)[nico] == "{count} words fit" and crossed_off(tab) == "LAMB LARK LOON"
  }
}

test "a word that a hint rules out stays crossed off until it's brought back" {
  tab = open_with_crosses_and_a_hint()
  expect shown_belt(tab) == "..S...LRI...." and verdicts(tab)[nico] == "2 words fit"
  expect crossed_off(tab) == "LAMB LARK LOON" and not is_ruled_out(tab, "LAMB")
  tab.click("Bring back LAMB")
  expect is_ruled_out(tab, "LAMB") and verdicts(tab)[nico] == "2 words fit"
}

test "crosses are one tab's own, and outlast another's move but not a reload" {
  tab = open_with_crosses_and_a_hint()
  tab.click("Bring back LAMB")
  other = open_muted(hanoi)
  peek_at(other, nico)
  expect crossed_off(other) == ""
  peek_at(other, mei)
  type_words(other, "apron")
  peek_at(tab, nico)
  expect shown_readings(tab)[mei] == "APRON" and crossed_off(tab) == "LARK LOON"
  tab.reload()
  expect shown_belt(tab) == "..SA.PLRIO.N." and tab.count(css(".suitcase.printed")) == 4
  for who in 0..4 {
    peek_at(tab, who)
    expect crossed_off(tab) == ""
  }
}

// Lena and Nico have crosses, and then the I on suitcase 9 is printed. Peek shows Nico's list.
fn open_with_crosses_and_a_hint() -> BrowserTab {
  tab = open_muted(hanoi)
  peek_at(tab, lena)
  cross_off_each(tab, "SCALP")
  peek_at(tab, nico)
  cross_off_each(tab, "LAMB LARK LOON")
  tab.click("Suitcase 9")
  tab.click("Hint")
  tab
}

test "a cross is for one traveler, and goes when the player leaves the flight" {
  tab = open_muted("/?night=1&flight=6")
  peek_at(tab, 0)
  before = verdicts(tab)
  sami = before.find("76 words fit") else panic("nobody has 76 words")
  expect before[0] == "2 words fit" and tab.has_text(css(".board .who-{sami}"), "Sami")
  cross_off_each(tab, "RHEA")
  tab.click(css(".flight[aria-current]"))
  expect verdicts(tab)[0] == "1 word fits" and verdicts(tab)[1..] == before[1..]
  peek_at(tab, sami)
  expect fitting(tab).contains("RHEA") and crossed_off(tab) == ""

  for way in each(
    ["04:10 from Osaka", "05:25 from Reykjavik"],
    ["Make a flight", "Back to the night"],
  ) {
    tab.click(way)
  }

  expect verdicts(tab) == before
}

test "a word is crossed off a charter by touch, until it's played again" {
  set_time_limit(120s)
  phone = open_on_phone("/?c={panda_code}")
  phone.set_reduced_motion(true)
  expect verdicts(phone)[0] == "3 words fit"
  phone.tap(css("summary"))
  phone.tap("Cross off PEACOCK")
  expect verdicts(phone)[0] == "2 words fit" and shown_belt(phone) == "P.......P...."
  expect phone.texts(css(".keypad .verdict")) == ["2 words fit"]
  type_words(phone, "penguin aspen panda ")  // These leave SUN on the belt too.
  phone.tap("Play it again")
  expect verdicts(phone)[0] == "3 words fit"
}

test "a draft has no crossing off, and no crosses from the flight that was left for it" {
  tab = open_with_draft(panda_draft([1, 9]))
  tab.visit("/?c={panda_code}")
  peek_at(tab, 0)
  cross_off_each(tab, "PEACOCK")
  tab.click("Make a flight")
  peek_at(tab, 0)
  expect clashing(tab) == "PEACOCK PELICAN" and crossed_off(tab) == ""
  expect tab.count(css(".cross")) == 0
  tab.back()
  expect tab.is_visible("Charter") and verdicts(tab)[0] == "3 words fit"
}

test "crossing off every word that fits leaves nobody stuck, and keeps nobody from going home" {
  tab = open_muted("/")
  peek_at(tab, 0)
  cross_off_each(tab, "BREEZE")
  expect verdicts(tab)[0] == "0 words fit" and tab.count(css(".stuck")) == 0
  expect tab.texts(css(".groups > p:first-child")) == ["Every word that fits is crossed off."]
  tab.click("Suitcase 2")
  tab.press("x")
  expect verdicts(tab)[0] == "stuck"
  expect tab.texts(css(".groups > p:first-child"))
    == ["No word fits the letters that are there now."]
  peek_at(tab, 0)
  clear_with(tab, "breeze yemen helmet")
  expect tab.is_visible("Everyone has gone home.")
}

test "nothing is crossed off or brought back while the belt runs" {
  tab = open_muted(hanoi)
  peek_at(tab, lena)
  cross_off_each(tab, "SCALP")
  tab.click("Run the belt")
  expect tab.is_disabled("Cross off SPINE") and tab.is_disabled("Bring back SCALP")
  tab.click("Skip ahead")
  expect not tab.is_disabled("Cross off SPINE") and not tab.is_disabled("Bring back SCALP")
}

test "the keyboard stays in the list, to the last cross and the last word that's brought back" {
  key = each("enter", "space")
  tab = open_muted(hanoi)
  peek_at(tab, lena)
  while not tab.is_focused("Cross off SKULL") { tab.press("tab") }
  for next in ["SPINE", "SINUS", "SINEW", "SCALP"] {
    tab.press(key)
    expect tab.is_focused("Cross off {next}")
  }

  for next in ["SCALP", "SINEW", "SINUS", "SKULL", "SPINE"] {
    tab.press(key)
    expect tab.is_focused("Bring back {next}")
  }

  tab.press(key)
  expect tab.is_focused("Cross off SCALP") and verdicts(tab)[lena] == "5 words fit"
  expect shown_belt(tab) == hanoi_belt and tab.has_text(css(".board .selected"), "Lena")
}

test "a tap in Peek doesn't scroll a phone's page" {
  set_time_limit(120s)
  phone = open_on_phone("/?c={panda_code}")
  phone.tap(css("summary"))
  phone.tap("Cross off PENGUIN")
  before = phone.bounding_box(css("summary"))
  phone.tap("Cross off PEACOCK")
  expect phone.bounding_box(css("summary")) == before
  expect phone.bounding_box(css("header")).y < 0.0
}

pub fn peek_at(tab: BrowserTab, who: Int) {
  tab.click(css(".board .who-{who} .about"))
  if not tab.is_visible(css(".groups")) { tab.click(css("summary")) }
}

pub fn cross_off_each(tab: BrowserTab, words: Str) {
  for word in words.words() { tab.click("Cross off {word}") }
}

fn fitting(tab: BrowserTab) -> Text { tab.texts(css(".fitting .word")).join(" ") }

fn clashing(tab: BrowserTab) -> Text { tab.texts(css(".clashing .word")).join(" ") }

pub fn crossed_off(tab: BrowserTab) -> Text { tab.texts(css(".crossed-off .word")).join(" ") }

fn is_ruled_out(tab: BrowserTab, word: Str) -> Bool { tab.has_text(css(".ruled-out"), word) }
