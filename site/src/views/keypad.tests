import test_tabs { css, open_blank_tab, role, wait }
import ../helpers {
  expect_flight_in_sight, open_muted, open_on_phone, open_with_draft, shown_belt, solved_belt,
}
import ../rules/belt { all_places, spell }
import ../rules/draft { panda_draft }
import ../rules/flights { Flight }

with test_tabs

test "a flight can be cleared on a phone, by the keypad alone" {
  tab = open_muted("/")
  tab.resize(390, 800)
  tab.click(role(:button, "X"))
  tab.click("Erase")
  for key in "E Z Next M E N Next H E L T".words() { tab.click(role(:button, key)) }
  expect shown_belt(tab) == solved_belt
  expect tab.texts(css(".keypad .cell")).join("") == "HELMET"
  tab.click("Run")
  wait(8s)
  expect tab.is_visible("Next flight") and not tab.is_visible("Erase")
}

test "a phone shows the belt, the announcement, Hint, Run and the keypad without scrolling" {
  set_time_limit(120s)
  flight = Flight { night: each(1, 365), number: 6 }
  tab = open_on_phone("/?night={flight.night}&flight=6")
  for _ in 0..7 {
    expect_flight_in_sight(tab)
    tab.tap("Next")
  }

  // The announcement is longest after a run that sends nearly everyone home.
  puzzle = flight.puzzle()
  var letters = copy puzzle.solution
  quiet = all_places.min_by(place => puzzle.travelers.count(one => one.route().has(place)))
  letters[quiet else panic("there are no places")] = none
  save = `{"games":[[#,{"letters":"?"}]]}`.replace("#", "{flight.index()}")
  tab.store(:local, "progress", save.replace("?", spell(letters)))
  tab.set_reduced_motion(true)
  tab.tap("Run the belt")
  expect tab.count(css(".gone")) == 6
  expect_flight_in_sight(tab)
}

test "the busiest flight, and a draft with its link, fit the width of any screen" {
  tab = open_with_draft(panda_draft([1, 9]))
  tab.visit(each("/?night=365&flight=6", "/?make"))
  tab.click(css("summary"))
  for width in [320, 390, 768, 960, 1280] {
    tab.resize(width, 800)
    expect not tab.overflows_horizontally(css("html"))
  }
}

test "in a narrow window, Tab doesn't leave Hint behind the keypad" {
  tab = open_muted("/?night=1&flight=6")
  tab.resize(900, 700)
  for _ in 0..16 { tab.press("tab") }
  expect tab.is_focused("Hint")
  expect not tab.bounding_box("Hint").overlaps(tab.bounding_box(css(".keypad")))
}

test "whatever Tab reaches can be seen, on any screen that has a keypad" {
  set_time_limit(120s)
  (width, height) = each((320, 520), (390, 800), (800, 400), (900, 700), (1280, 720))
  tab = open_blank_tab()
  tab.add_touch_screen()
  tab.resize(width, height)
  tab.visit("/?night=365&flight=6")

  // The keypad is tallest when it shows this traveler, whose subject takes two lines on a phone.
  for _ in 0..4 { tab.press("down") }
  while not tab.is_focused("Sound is on") {
    tab.press("tab")
    if tab.is_focused(css("summary")) { tab.press("enter") }
    focused = tab.bounding_box(css(":focus"))
    expect 0.0 < focused.y + focused.height / 2.0 < F64(height)
    expect not focused.overlaps(tab.bounding_box(css(".keypad")))
  }
}
