import test_tabs { BrowserTab, css, role }
import ./helpers { expect_flight_in_sight, is_inside, open_on_phone, shown_belt, store_draft }
import ./rules/charter { panda_code }
import ./rules/draft { panda_draft }

with test_tabs

test "on a phone, Next flight, Play it again and Start night 2 each show the whole belt" {
  set_time_limit(120s)
  phone = open_on_phone("/?night=1&flight=5")
  for way_on in ["Next flight", "Play it again", "Start night 2"] {
    clear_by_hints(phone)
    phone.tap(way_on)
    expect_flight_in_sight(phone)
  }

  expect phone.address() == "/?night=2&flight=1"
}

test "on a phone, a charter that's played again shows the whole belt" {
  set_time_limit(120s)
  phone = open_on_phone("/?c={panda_code}")
  clear_by_hints(phone)
  phone.tap("Play it again")
  expect_flight_in_sight(phone)
}

test "whatever button opens a flight, cleared or not, it shows from the top" {
  set_time_limit(120s)
  phone = open_on_phone("/?night=1&flight=6")
  clear_by_hints(phone)
  for way in [
    "04:10 from Osaka",
    "05:25 from Reykjavik, cleared",
    "Make a flight",
    "Back to the night",
    "Start night 2",
    "Previous night",
    "Next night",
  ] {
    scroll_down(phone, 20.0)
    phone.tap(way)
    expect scrolled(phone) == 0.0
  }
}

test "a charter that's opened from its draft shows from the top, cleared or not" {
  set_time_limit(120s)
  phone = open_on_phone("/?make")
  store_draft(phone, panda_draft([1, 9]))
  for _ in 0..2 {
    scroll_down(phone, 20.0)
    phone.tap(css(".sharing a"))
    expect phone.is_visible("Charter") and scrolled(phone) == 0.0
    if phone.is_visible("Hint") { clear_by_hints(phone) }
    phone.tap(css(".farewell .primary"))
    expect phone.is_visible("Your draft") and scrolled(phone) == 0.0
  }
}

test "a move, or catching up with another tab, leaves the page where it is" {
  set_time_limit(120s)
  phone = open_on_phone("/?night=1&flight=6")
  scroll_down(phone, 100.0)
  for button in ["W", "Erase", "Undo", "Redo", "Hint", "Next"] {
    phone.tap(role(:button, button))
    expect scrolled(phone) == 100.0
  }

  phone.store(:local, "progress", `{"games":[[5,{"letters":"X"}]]}`)
  expect shown_belt(phone).starts_with("X") and scrolled(phone) == 100.0

  // Here Play it again is dropped, since the tab is behind.
  clear_by_hints(phone)
  phone.store(:local, "progress", `{"games":[[5,{"letters":"Z"}]]}`, is_heard: false)
  phone.tap("Play it again")
  expect shown_belt(phone).starts_with("Z") and scrolled(phone) > 0.0
}

test "on a phone, every dialog opens with a button in view that closes it" {
  set_time_limit(120s)
  phone = open_on_phone("/?make")
  store_draft(phone, panda_draft([]))
  for (opener, closer) in [
    ("How to play", "Back to the belt"),
    ("Find a word", "Back to the belt"),
    ("Add a traveler", "Cancel"),
    ("Change Ada", "Cancel"),
  ] {
    phone.tap(opener)
    expect is_inside(phone.bounding_box(closer), phone.bounding_box(css("dialog")))
    phone.tap(closer)
    expect phone.count(css("dialog")) == 0
  }
}

test "on any screen, the help can be read to its end, and its close button stays in view" {
  set_time_limit(120s)
  phone = open_on_phone("/")
  for (width, height) in [(320, 520), (390, 700), (800, 400), (900, 700), (1280, 800)] {
    phone.resize(width, height)
    phone.tap("How to play")
    window = phone.bounding_box(css("dialog"))
    expect is_inside(phone.bounding_box(css("dialog h2")), window)
    expect is_inside(phone.bounding_box("Back to the belt"), window)
    phone.scroll_by(css("dialog"), 0.0, 2000.0)
    closer = phone.bounding_box("Back to the belt")
    expect is_inside(closer, window)
    for text in phone.bounding_boxes(css("dialog :is(li, dl)")) {
      expect text.y + text.height <= closer.y
    }

    phone.tap("Back to the belt")
  }
}

// How far down the page the window is, in pixels.
fn scrolled(phone: BrowserTab) -> F64 { -phone.bounding_box(css("header")).y }

fn scroll_down(phone: BrowserTab, pixels: F64) {
  phone.scroll_by(css(".keypad, .farewell"), 0.0, pixels)
  expect scrolled(phone) > 0.0
}

fn clear_by_hints(phone: BrowserTab) {
  while phone.is_enabled("Hint") { phone.tap("Hint") }
  phone.tap("Run")
  phone.tap("Skip ahead")
}
