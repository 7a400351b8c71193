import test_tabs { BrowserTab, css, role }
import ../helpers {
  add_traveler, clear_with, describe_traveler, expect_on_first_screen, open_on_phone,
  open_with_draft, print_or_unprint, shown_belt, type_words, verdicts,
}
import ../rules/charter { panda_code }
import ../rules/draft { bird, draft_of, panda_draft, plant }

with test_tabs

fn status(tab: BrowserTab) -> Text { tab.texts(css(".sharing p"))[0].cut('.').0 }

fn linked_address(tab: BrowserTab) -> Text? {
  if tab.count(css(".sharing a")) == 0 { none } else { tab.attribute(css(".sharing a"), "href") }
}

test "a flight can be made on a phone by touch, and the check that fails is always in sight" {
  set_time_limit(120s)
  tab = open_on_phone("/")
  tab.tap("Make a flight")
  tab.tap("Add a traveler")
  describe_traveler(tab, "a bird, every 3rd, 1, 7")
  tap_each(tab, "Add,P,E,N,G,U,I,N")
  expect_refused(tab, "A flight needs at least three travelers")
  tap_found(tab, "a tree or flower", "ASPEN")
  tap_each(tab, "Undo,Redo")
  tap_found(tab, "a weather word", "SUN")
  expect_refused(tab, "Suitcases 5, 9 and 12 have no reader")
  tap_found(tab, "an animal", "PANDA")
  expect shown_belt(tab) == "PNIEDNNAPGSAU"
  expect_refused(tab, "Ivo (animal) could read MANTA in another solution")

  tap_each(tab, "Suitcase 2,Print 2,Suitcase 11,Print 11,Suitcase 13,Print 13")
  expect_refused(tab, "The word for Kofi (weather) is wholly printed")
  tap_each(tab, "Unprint 13,Suitcase 2,Unprint 2,Suitcase 11,Unprint 11")
  tap_each(tab, "Suitcase 1,Print 1,Suitcase 9,Print 9")
  expect linked_address(tab) == "/?c={panda_code}"
  tap_each(tab, "Erase")
  expect_refused(tab, "Ivo (animal) reads no word")
  tap_each(tab, "P")
  expect_refused(tab, "Ivo (animal) could read MANTA in another solution")
  tap_each(tab, "Suitcase 9,Print 9")
  tab.reload()
  expect linked_address(tab) == "/?c={panda_code}" and not tab.overflows_horizontally(css("html"))
  expect_on_first_screen(tab, [css(".sharing"), css(".controls"), css(".keypad")])
}

fn tap_each(tab: BrowserTab, buttons: Str) {
  for label in buttons.split(',') { tab.tap(role(:button, label)) }
}

fn tap_found(tab: BrowserTab, subject: Str, word: Str) {
  tab.tap("Find a word")
  tab.type("Subject", subject)
  tab.tap(css(".placings b", text: word))
}

fn expect_refused(phone: BrowserTab, reason: Str) {
  expect status(phone) == reason and linked_address(phone) is none
  expect_on_first_screen(phone, [
    css(".carousel"), css(".sharing"), css(".controls"), css(".keypad"),
  ])
}

test "the same flight has the same link in whatever order it's made, and the button copies it" {
  tab = open_with_draft(panda_draft([1, 9]))
  link = tab.texts(css(".sharing a"))[0]
  expect link.starts_with("http") and link.ends_with("/?c={panda_code}")
  tab.click("Start afresh")
  for (fields, word) in [
    ("an animal, every 3rd, 9, 5", "panda"),
    ("a weather word, every 2nd, 11, 3", "sun"),
    ("a tree or flower, every 3rd, 8, 5", "aspen"),
    ("a bird, every 3rd, 1, 7", "penguin"),
  ] {
    add_traveler(tab, fields)
    type_words(tab, word)
  }

  print_or_unprint(tab, [9, 1])
  tab.click("Copy link")
  expect tab.copied() == link and status(tab) == "Copied"
  print_or_unprint(tab, [2])
  expect status(tab) == "It's ready to send"
}

test "a maker can clear their own charter, added word and all, and the draft is unchanged" {
  tab = open_with_draft(draft_of([bird, plant], "PPIEENNATGSAU"))
  add_traveler(tab, "a fruit or vegetable, every 3rd, 2, 4")
  add_traveler(tab, "a tool, every 3rd, 9, 4")
  link = linked_address(tab)
  tab.click(css(".sharing a"))
  expect link == tab.address() and shown_belt(tab) == "............."
  clear_with(tab, "penguin peas tape")
  expect tab.texts(css(".farewell button")) == ["Make a flight", "Play it again"]
  tab.press("enter")
  expect shown_belt(tab) == "PPIEENNATGSAU" and linked_address(tab) == link
  expect verdicts(tab) == ["ready", "ready", "ready", "ready"]
}

test "everyone who fails a check is named" {
  tab = open_with_draft(panda_draft([1, 2, 4, 7, 8, 11, 13]))
  expect status(tab) == "The words for Hana (tree/flower) and Kofi (weather) are wholly printed"
  tab.press("x")
  expect status(tab) == "Ada (bird) and Hana (tree/flower) read no word"
}
