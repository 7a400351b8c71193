// What the page's address asks for.
import router
import ./rules/charter { Charter, open_charter }
import ./rules/flights { Flight, FlightNumber, Night }

pub type Screen = night | charter | damaged_link | draft

pub live charter: Charter? = if router.query("c") is some(code) { open_charter(code) } else { none }

pub live screen: Screen = if @charter is not none {
  :charter
} else if router.query("c") is not none {
  :damaged_link
} else if router.query("make") is not none {
  :draft
} else {
  :night
}

pub fn flight() -> Flight? {
  night = try Night.of(try router.query("night")?.to_int())
  number = try FlightNumber.of(try router.query("flight")?.to_int())
  Flight { night, number }
}

pub fn of_flight(chosen: Flight) -> Href { "?night={chosen.night}&flight={chosen.number}" }

pub fn open_draft() { router.push("?make") }
