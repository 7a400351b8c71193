// The page opens on a puzzle with these three travelers. Suitcases 3 and 7 to 11 are printed.
//
//   Ada   starts at 3,  every 4th:  3 7 11 2 6 10   BREEZE
//   Bo    starts at 9,  every 2nd:  9 11 13 2 4     YEMEN
//   Cleo  starts at 12, every 3rd:  12 2 5 8 11 1   HELMET
import test_tabs { BrowserTab, css, open_tab }

pub const opening_belt = "..B...RMYEE.."
pub const solved_belt = "TEBNLZRMYEEHM"

// The simulated browser has no sound, and a test that needs it moves to Chromium, which is slower.
pub fn open_muted(address: Str, browser: Str = "tab") -> BrowserTab {
  tab = open_tab(address, browser: browser)
  tab.store(:local, "sound", "false")
  tab
}

// Presses a key for each letter, and Enter for each space.
pub fn type_words(tab: BrowserTab, words: Str) {
  for key in words.chars {
    tab.press(if key == ' ' { "enter" } else { "{key}" })
  }
}

// The letters that are drawn on the suitcases, with a dot for each blank.
pub fn shown_belt(tab: BrowserTab) -> Text { dotted(tab.texts(css(".suitcase"))) }

pub fn shown_readings(tab: BrowserTab) -> List<Text> {
  List.filled_by(
    tab.count(css(".board li")),
    who => dotted(tab.texts(css(".board .who-{who} .cell"))),
  )
}

pub fn verdicts(tab: BrowserTab) -> List<Text> { tab.texts(css(".board .verdict")) }

fn dotted(letters: [Text]) -> Text {
  letters.map(letter => if letter.is_empty() { "." } else { letter }).join("")
}
