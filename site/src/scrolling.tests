import test_tabs { BrowserTab }
import ./helpers { expect_flight_in_sight, open_on_phone }
import ./rules/charter { panda_code }

with test_tabs

test "on a phone, Next flight, Play it again and Start night 2 each show the whole belt" {
  set_time_limit(120s)
  phone = open_on_phone("/?night=1&flight=5")
  for way_on in ["Next flight", "Play it again", "Start night 2"] {
    clear_by_hints(phone)
    phone.tap(way_on)
    expect_flight_in_sight(phone)
  }

  expect phone.address() == "/?night=2&flight=1"
}

test "so does a charter that's played again" {
  set_time_limit(120s)
  phone = open_on_phone("/?c={panda_code}")
  clear_by_hints(phone)
  phone.tap("Play it again")
  expect_flight_in_sight(phone)
}

fn clear_by_hints(phone: BrowserTab) {
  while phone.is_enabled("Hint") { phone.tap("Hint") }
  phone.tap("Run")
  phone.tap("Skip ahead")
}
