import random
import test_tabs { BoundingBox, BrowserTab, css, open_tab }
import ../helpers { is_inside, open_on_phone, shown_readings, store_draft, tab_to, type_words }
import ../rules/draft { bird, draft_of, weather }

with test_tabs

test "the list gives nothing away until it's opened, and then writes a word at a click" {
  tab = open_tab("/")
  expect not tab.is_visible("BREEZE")
  tab.click("Peek at Ada's word list")
  tab.click("BREEZE")
  expect shown_readings(tab) == ["BREEZE", "YE.E.", ".E.ME."]
}

test "a stuck traveler's list shows what would fit if the player's letters were changed" {
  tab = open_tab("/")
  type_words(tab, " yex")
  tab.click("Peek at Bo's word list")
  expect tab.is_visible("No word fits the letters that are there now.")
  expect tab.texts(css(".clashing .word")) == ["YEMEN"]
  expect tab.texts(css(".ruled-out"))[0].starts_with("BENIN BURMA CHILE CHINA CONGO EGYPT")
  tab.click("YEMEN")
  expect tab.texts(css(".fitting .word")) == ["YEMEN"] and tab.count(css(".clashing")) == 0
}

test "each group has its own words, and the list follows the selected traveler" {
  tab = open_tab("/?night=1&flight=6")
  tab.click(css("summary"))
  expect tab.texts(css(".fitting .word")) == ["RHEA", "WREN"]

  // This vehicle has three letters, and the A in the middle is printed.
  tab.click(css(".board .who-4 .about"))
  tab.press("c")
  expect tab.texts(css(".fitting .word")) == ["CAB", "CAR"]
  expect tab.texts(css(".clashing .word")) == ["VAN"]
  expect tab.texts(css(".ruled-out")) == ["ARK BUS JET TUG"]
}

test "the focus is in view after ZEBU is crossed off and brought back, and all the way back by Shift+Tab" {
  set_time_limit(300s)
  (width, height) = each((900, 700), (390, 700))
  tab = open_tab("/?night=1&flight=6")
  tab.resize(width, height)
  tab.click(css(".board .who-6 .about"))
  tab.click(css("summary"))
  tab_to(tab, "Cross off ZEBU")
  for key in ["enter", "tab", "enter"] { tab.press(key) }
  expect tab.is_focused("Cross off BASS")
  expect_focus_in_view(tab, height)
  for (key, end) in [("tab", "Cross off ZEBU"), ("shift+tab", "BASS")] {
    while not tab.is_focused(end) {
      tab.press(key)
      expect_focus_in_view(tab, height)
    }
  }
}

test "wherever the keys take the focus in Peek it's in view, however far the wheel has scrolled" {
  set_time_limit(180s)
  (address, width, height) = each(
    ("/?night=1&flight=6", 320, 520),
    ("/?night=1&flight=6", 390, 700),
    ("/?night=1&flight=6", 800, 400),
    ("/?night=1&flight=6", 1180, 820),
    ("/?make", 390, 700),
  )

  var rng = random.new(width)
  tab = open_on_phone(address)
  tab.resize(width, height)
  store_draft(tab, draft_of([bird, weather], ""))
  tab.press("up")
  tab.tap(css("summary"))
  for _ in 0..40 {
    if tab.count(css(".groups :focus")) == 0 { tab.focus(css("summary")) }
    key = ["tab", "tab", "tab", "shift+tab", "shift+tab", "enter"][rng.below(6)]
    if key == "enter" and tab.is_focused(css("summary")) { continue }
    if key != "enter" and rng.below(3) == 0 {
      tab.scroll_by(css(".groups"), 0.0, F64(rng.below(1600) - 800))
    }

    tab.press(key)
    if tab.count(css(".groups :focus")) > 0 { expect_focus_in_view(tab, height) }
  }
}

test "a word that Enter writes stays in view, as the list closes up round it" {
  set_time_limit(120s)
  tab = open_on_phone("/?night=1&flight=6")
  tab.press("up")
  tab.tap(css("summary"))
  tab.focus(each("MOLE", "ZEBU"))
  tab.press("enter")
  expect_focus_in_view(tab, 700)
}

// The focused button and its ring are inside the list and the window, and clear of the keypad.
fn expect_focus_in_view(tab: BrowserTab, height: Int) {
  button = tab.bounding_box(css(".groups :focus"))
  ring = BoundingBox { ..button, y: button.y - 3.0, height: button.height + 6.0 }
  expect is_inside(ring, tab.bounding_box(css(".groups")))
  expect ring.y >= 0.0 and ring.y + ring.height <= F64(height)
  if tab.is_visible(css(".keypad")) { expect not ring.overlaps(tab.bounding_box(css(".keypad"))) }
}
