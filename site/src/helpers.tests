// The page opens on a puzzle with these three travelers. Suitcases 3 and 7 to 11 are printed.
//
//   Ada   starts at 3,  every 4th:  3 7 11 2 6 10   BREEZE
//   Bo    starts at 9,  every 2nd:  9 11 13 2 4     YEMEN
//   Cleo  starts at 12, every 3rd:  12 2 5 8 11 1   HELMET
import json
import test_tabs { BoundingBox, BrowserTab, css, open_blank_tab, open_tab }
import ./rules/draft { Draft }

pub const opening_belt = "..B...RMYEE.."
pub const solved_belt = "TEBNLZRMYEEHM"

// The simulated browser has no sound, and a test that needs it moves to Chromium, which is slower.
pub fn open_muted(address: Str, browser: Str = "tab") -> BrowserTab {
  tab = open_tab(address, browser: browser)
  tab.store(:local, "sound", "false")
  tab
}

pub fn open_on_phone(address: Str) -> BrowserTab {
  tab = open_blank_tab()
  tab.add_touch_screen()
  tab.resize(390, 700)
  tab.visit(address)
  tab
}

// The page is at its top, and each part is wholly in the window, clear of the others.
pub fn expect_on_first_screen(phone: BrowserTab, parts: [Text]) {
  expect phone.bounding_box(css("header")).y == 0.0
  boxes = parts.map(part => phone.bounding_box(part))
  for at, box in boxes {
    expect box.x >= 0.0 and box.x + box.width <= 390.0
    expect box.y >= 0.0 and box.y + box.height <= 700.0
    expect not boxes[..at].any(other => other.overlaps(box))
  }
}

// What a phone has to show of a flight that isn't cleared.
pub fn expect_flight_in_sight(phone: BrowserTab) {
  expect_on_first_screen(phone, [
    css(".carousel"), css(".announcement"), "Hint", "Run the belt", css(".keypad"),
  ])
  expect phone.is_visible(css(".keypad .traveler.selected"))
}

pub fn is_inside(inner: BoundingBox, outer: BoundingBox) -> Bool {
  outer.x <= inner.x
    and inner.x + inner.width <= outer.x + outer.width
    and outer.y <= inner.y
    and inner.y + inner.height <= outer.y + outer.height
}

// Presses a key for each letter, and Enter for each space.
pub fn type_words(tab: BrowserTab, words: Str) {
  for key in words.chars {
    tab.press(if key == ' ' { "enter" } else { "{key}" })
  }
}

// Runs the belt, and skips to the end of the run.
pub fn run_through(tab: BrowserTab) {
  tab.click("Run the belt")
  tab.click("Skip ahead")
}

// Types words that finish the belt, runs it with Enter, and skips to the end of the run.
pub fn clear_with(tab: BrowserTab, words: Str) {
  type_words(tab, "{words} ")
  tab.click("Skip ahead")
}

pub fn tab_to(tab: BrowserTab, target: Str) {
  while not tab.is_focused(target) { tab.press("tab") }
}

// Fills in the form as in "a bird, every 3rd, 1, 7".
pub fn describe_traveler(tab: BrowserTab, fields: Str) {
  for at, choice in fields.split_text(", ").list() {
    tab.type(["Subject", "Interval", "Mark", "Length"][at], choice)
  }
}

pub fn add_traveler(tab: BrowserTab, fields: Str) {
  tab.click("Add a traveler")
  describe_traveler(tab, fields)
  tab.click("Add")
}

pub fn print_or_unprint(tab: BrowserTab, suitcases: [Int]) {
  for number in suitcases {
    tab.click("Suitcase {number}")
    tab.click(css(".print"))
  }
}

pub fn open_with_draft(made: Draft) -> BrowserTab {
  tab = open_muted("/?make")
  store_draft(tab, made)
  tab
}

// The tab hears this as another tab's save, which has the draft and nothing else.
pub fn store_draft(tab: BrowserTab, made: Draft) {
  tab.store(:local, "progress", "\{\"draft\":{json.encode(made)}}")
}

// The letters that are drawn on the suitcases, with a dot for each blank.
pub fn shown_belt(tab: BrowserTab) -> Text { dotted(tab.texts(css(".suitcase"))) }

pub fn shown_readings(tab: BrowserTab) -> List<Text> {
  List.filled_by(
    tab.count(css(".board li")),
    who => dotted(tab.texts(css(".board .who-{who} .cell"))),
  )
}

// As in "Bo's letter 1, on suitcase 9: Y".
pub fn cursor_in(tab: BrowserTab) -> Text { tab.name_of(css(".board .current")) }

pub fn verdicts(tab: BrowserTab) -> List<Text> { tab.texts(css(".board .verdict")) }

fn dotted(letters: [Text]) -> Text {
  letters.map(letter => if letter.is_empty() { "." } else { letter }).join("")
}
