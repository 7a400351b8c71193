// Words that several views use.
import ../address
import ../hall
import ../rules/belt { Letter, Place }
import ../rules/travelers { Interval }

const names: List<Text> = [
  "Ada", "Bo", "Cleo", "Dev", "Esme", "Femi", "Gus", "Hana", "Ivo", "Juno", "Kofi", "Lena", "Mei",
  "Nico", "Omar", "Pia", "Quinn", "Rosa", "Sami", "Theo", "Uma", "Vik", "Zara",
]

// A number that picks a traveler's name and looks, so that each flight brings different people.
// On a draft or a charter it goes by their mark, so that adding someone renames nobody.
pub fn person(who: Int) -> Int {
  if address.screen is :nightly(flight) {
    flight.index() * 7 + who
  } else {
    hall.scene.travelers[who].start
  }
}

pub fn name(who: Int) -> Text { names[person(who) % names.size] }

// Gives "Ada", "Ada and Bo" or "Ada, Bo and Cleo".
pub fn names_of(group: [Int]) -> Text { listed(group.map(who => name(who))) }

pub fn numbers_of(places: [Place]) -> Text { listed(places.map(place => "{place + 1}")) }

pub fn listed(take items: List<Text>) -> Text {
  last = items.pop() else return "nobody"
  if items.is_empty() { last } else { "{items.join(", ")} and {last}" }
}

pub table ordinal(interval: Interval) -> Str {
  2 => "2nd"
  3 => "3rd"
  4 => "4th"
}

pub fn letter_or(slot: Letter?, blank: Str) -> Text {
  if slot is some(letter) { "{Char(letter)}" } else { blank }
}
