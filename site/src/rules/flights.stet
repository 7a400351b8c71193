// A night has six flights, which get harder toward dawn. Each flight is one puzzle.
import json { Json }
import random
import ./builder { Recipe }
import ./puzzle { Puzzle }
import ./subjects { Subject }

pub const night_count = 365
pub const flights_a_night = 6

pub type Night = Int where 1 <= it <= night_count
pub type FlightNumber = Int where 1 <= it <= flights_a_night
pub data Flight { night: Night, number: FlightNumber }
pub Flight is Json

pub const first_flight = Flight { night: 1, number: 1 }

const cities: List<Text> = [
  "Lisbon", "Oslo", "Nairobi", "Lima", "Osaka", "Reykjavik", "Cairo", "Montreal", "Hanoi", "Naples",
  "Dakar", "Tbilisi", "Havana", "Seoul", "Dublin", "Quito", "Mumbai", "Perth", "Riga",
]

table recipe(number: FlightNumber) -> Recipe {
  1 => Recipe { travelers: 3, printed: 6, short_words: 0, patience: 5 }
  2 => Recipe { travelers: 4, printed: 5, short_words: 0, patience: 8 }
  3 => Recipe { travelers: 4, printed: 3, short_words: 0, patience: 14 }
  4 => Recipe { travelers: 5, printed: 3, short_words: 1, patience: 18 }
  5 => Recipe { travelers: 6, printed: 3, short_words: 2, patience: 24 }
  6 => Recipe { travelers: 7, printed: 2, short_words: 3, patience: 30 }
}

table landing_time(number: FlightNumber) -> Str {
  1 => "23:05"
  2 => "00:20"
  3 => "01:35"
  4 => "02:50"
  5 => "04:10"
  6 => "05:25"
}

pub fn flights_of(night: Night) -> List<Flight> {
  List.filled_by(flights_a_night, index => Flight { night, number: index + 1 })
}

// A flight is the same puzzle for everyone, so its address can be shared.
pub fn Flight.puzzle(self) -> Puzzle {
  claim result.has_one_solution()

  // Travelers may learn new words, and that mustn't put another puzzle under a save or a link.
  claim never uses Subject.words

  var rng = random.stream(@night, @number)
  builder.build(recipe(@number), edit rng)
}

// How many flights land before this one, counting from the first night.
pub fn Flight.index(self) -> Size { (@night - 1) * flights_a_night + @number - 1 }

pub fn flight_at(index: Int) -> Flight? {
  claim every flight: Flight { (result == some(flight)) == (flight.index() == index) }

  night = try Night.of(index.floor_div(flights_a_night) + 1)
  Flight { night, number: index.floor_mod(flights_a_night) + 1 }
}

pub fn Flight.time(self) -> Text { landing_time(@number) }

pub fn Flight.origin(self) -> Text { cities[@index() % cities.size] }

// After the last night of the year comes the first again.
pub fn Flight.next(self) -> Flight {
  if @number < flights_a_night { return Flight { night: @night, number: @number + 1 } }
  Flight { night: @night % night_count + 1, number: 1 }
}

// Games are saved by their flight's index, so one flight's save never replaces another's.
pub proof fn no_index_is_shared(one: Flight, other: Flight) {
  claim if one.index() == other.index() { one == other }
}
