// Words that several views use.
import ../rules/belt { Letter }
import ../rules/flights { Flight }
import ../rules/travelers { Interval }

const names: List<Text> = [
  "Ada", "Bo", "Cleo", "Dev", "Esme", "Femi", "Gus", "Hana", "Ivo", "Juno", "Kofi", "Lena", "Mei",
  "Nico", "Omar", "Pia", "Quinn", "Rosa", "Sami", "Theo", "Uma", "Vik", "Zara",
]

// A number that picks a traveler's name and looks, so that each flight brings different people.
pub fn person(flight: Flight, who: Int) -> Int { flight.index() * 7 + who }

pub fn name(flight: Flight, who: Int) -> Text { names[person(flight, who) % names.size] }

pub table ordinal(interval: Interval) -> Str {
  2 => "2nd"
  3 => "3rd"
  4 => "4th"
}

pub fn letter_or(slot: Letter?, blank: Str) -> Text {
  if slot is some(letter) { "{Char(letter)}" } else { blank }
}
