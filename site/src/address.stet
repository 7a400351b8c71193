// Which screen the page's address asks for, and the ways to go to another.
import browser
import router
import ./progress
import ./rules/charter { Charter, code_of, open_charter }
import ./rules/draft { Draft }
import ./rules/flights { Flight, FlightNumber, Night, first_flight }
import ./rules/puzzle { Puzzle }
import ./rules/saved { CharterKey, Trip }

pub type Screen = nightly(Flight) | charter(Charter) | draft | damaged_link

// The nightly flight that's on the screen, or else the one to go back to.
pub var flight = named_flight() else progress.latest_flight() else first_flight

pub live screen: Screen = match router.query("c") {
  some(code) => if open_charter(code) is some(linked) { :charter(linked) } else { :damaged_link }
  none => if router.query("make") is none { :nightly(@flight) } else { :draft }
}

// These two give the game that goes with the screen. The nightly one waits behind the draft or a
// damaged link, so that going back finds it as it was left.
pub fn trip() -> Trip {
  if @screen is :charter(linked) { return :charter(CharterKey { code: linked.code }) }
  :nightly(@flight)
}

pub fn puzzle() -> Puzzle {
  if @screen is :charter(linked) { linked.puzzle } else { @flight.puzzle() }
}

task follow_router {
  restart on router.url

  @flight = named_flight() else @flight

  // The router does this too, but a cleared flight's "Next flight" then pulls the page down.
  if router.arrival == :pushed { show_from_top() }
  if @screen is :nightly(shown) { router.replace(of_flight(shown)) }
}

pub fn open_flight(chosen: Flight) {
  @flight = chosen
  router.replace(of_flight(chosen))
  show_from_top()
}

pub fn open_draft() { router.push("?make") }

pub fn go_back_to_the_night() { router.push(of_flight(@flight)) }

pub fn show_from_top() { Window.scroll("html", 0, 0) }

pub fn of_charter(made: Draft) -> Href { "/?c={code_of(made)}" }

pub fn link_to(made: Draft) -> Text { "{window.origin}{of_charter(made)}" }

fn of_flight(chosen: Flight) -> Href { "?night={chosen.night}&flight={chosen.number}" }

fn named_flight() -> Flight? {
  night = try Night.of(try router.query("night")?.to_int())
  number = try FlightNumber.of(try router.query("flight")?.to_int())
  Flight { night, number }
}
