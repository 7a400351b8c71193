import random
import ./belt { Belt, Letter, all_places, blank_belt, parse_belt }
import ./flights { Flight, Night, flights_a_night }
import ./travelers { Traveler }

// They read places 0, 2, 4, 6 and 6, 9, 12, so the bird's last letter is the drink's first.
const pair: List<Traveler> = [
  Traveler { start: 0, interval: 2, length: 4, subject: :bird },
  Traveler { start: 6, interval: 3, length: 3, subject: :drink },
]

test "one traveler's word can settle another's" {
  // ..EA could only be RHEA, and then the drink is ALE.
  expect has_one_solution(pair, parse_belt("....E.A"), 100)

  // Of COOT and CROW, only the first starts a drink, which is TEA.
  expect has_one_solution(pair, parse_belt("C"), 100)
}

test "a belt with several solutions, or none, is turned down" {
  expect not has_one_solution(pair, blank_belt, 1000)
  expect not has_one_solution(pair, parse_belt("C.R"), 1000)
}

test "a search that takes too many tries is turned down" {
  // It has to try COOT, TEA and CROW.
  expect has_one_solution(pair, parse_belt("C"), 3)
  expect not has_one_solution(pair, parse_belt("C"), 2)
}

test "the solver agrees with trying every pair of words" (
  first: Traveler,
  second: Traveler,
  pick: u8,
  hidden: u16,
) {
  solutions = every_solution([first, second], blank_belt)
  var belt = if solutions.is_empty() {
    blank_belt
  } else {
    copy solutions[Int(pick) % solutions.size]
  }

  for place in 0..13 {
    if (hidden >> place) & 1 == 1 { belt[place] = none }
  }

  is_unique = every_solution([first, second], belt).size == 1
  expect has_one_solution([first, second], belt, 100_000) == is_unique
}

test "the solver agrees with brute force for each size of flight, whatever is hidden" (
  night: Night,
  seed: u32,
) {
  set_time_limit(5m)
  built = Flight { night, number: each(1..=flights_a_night) }.puzzle()
  var rng = random.new(seed), belt = copy built.solution
  for place in rng.sample(all_places, 13) {
    // Another suitcase's letter usually leaves no solution, and enough blanks leave several.
    for letter in [built.solution[rng.below(13)], none] {
      belt[place] = letter
      is_unique = every_solution(built.travelers, belt).size == 1
      expect has_one_solution(built.travelers, belt, 100_000) == is_unique
    }
  }
}

// Tries every word for each traveler in turn. It shares only the word lists with the solver, and
// even counts out the routes for itself, so that it can judge both the solver and the builder.
pub fn every_solution(travelers: [Traveler], belt: Belt) -> List<Belt> {
  first = travelers.first() else return [belt]
  var found = List<Belt>()
  for word in first.subject.original_words() {
    written = with_word(belt, first, word) else continue
    found.append(every_solution(travelers[1..], written))
  }

  found
}

pub fn with_word(belt: Belt, traveler: Traveler, word: Str) -> Belt? {
  if word.size != traveler.length { return none }
  var written = belt, place = traveler.start
  for letter in word.bytes {
    if written[place] is some(there) and there != letter { return none }
    written[place] = Letter.of(letter)
    place = (place + traveler.interval) % 13
  }

  written
}
