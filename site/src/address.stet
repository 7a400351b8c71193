// What the page's address asks for.
import browser
import router
import ./rules/charter { Charter, code_of, open_charter }
import ./rules/draft { Draft }
import ./rules/flights { Flight, FlightNumber, Night }

pub type Screen = night | charter | damaged_link | draft

pub live charter: Charter? = if router.query("c") is some(code) { open_charter(code) } else { none }

pub live screen: Screen = if @charter is not none {
  :charter
} else if router.query("c") is not none {
  :damaged_link
} else if router.query("make") is not none {
  :draft
} else {
  :night
}

pub fn flight() -> Flight? {
  night = try Night.of(try router.query("night")?.to_int())
  number = try FlightNumber.of(try router.query("flight")?.to_int())
  Flight { night, number }
}

pub fn of_flight(chosen: Flight) -> Href { "?night={chosen.night}&flight={chosen.number}" }

pub fn of_charter(made: Draft) -> Href { "/?c={code_of(made)}" }

pub fn link_to(made: Draft) -> Text { "{window.origin}{of_charter(made)}" }

pub fn open_draft() { router.push("?make") }
