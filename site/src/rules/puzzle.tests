import ./belt { parse_belt }
import ./flights { Flight }
import ./travelers { Traveler }

// They read CORAL, KAZOO and CROATIA.
const three: List<Traveler> = [
  Traveler { start: 4, interval: 2, length: 5, subject: :color },
  Traveler { start: 7, interval: 3, length: 5, subject: :instrument },
  Traveler { start: 11, interval: 4, length: 7, subject: :country },
]

const working = parse_belt("ZTROCIOKRAACL")

// A puzzle for other files' tests. Its travelers start with ..R.L, ..ZO. and C...T.. to go on.
pub fn sample() -> Puzzle {
  Puzzle.of_originals(three, working, parse_belt("ZT.O....R..CL"))
    else panic("the sample was refused")
}

expect sample().solution == working

test "a belt that doesn't work isn't a puzzle" {
  broken = parse_belt(each("ZTROCIOKRAACX", "ZTROCIOKRAAC."))
  expect Puzzle.of_originals(three, broken, parse_belt("")) is none
  expect Puzzle.of_any_words(three, broken, parse_belt("")) is none
}

test "a belt with a misprint, or with a suitcase that nobody reads, isn't a puzzle" {
  expect Puzzle.of_originals(three, working, parse_belt("A")) is none
  expect Puzzle.of_originals(three[..2], working, parse_belt("")) is none
}

test "a charter's belt may have an added word, and a nightly one may not" {
  wasp = Flight { night: 1, number: 2 }.puzzle()
  carp = parse_belt("PPUAYONJCPATR")
  expect Puzzle.of_any_words(wasp.travelers, carp, wasp.printed)?.solution == carp
  expect Puzzle.of_originals(wasp.travelers, carp, wasp.printed) is none
}
