import ./belt { Belt, blank_belt, parse_belt }
import ./travelers { Traveler }

// They read places 0, 2, 4, 6 and 6, 9, 12, so the bird's last letter is the drink's first.
const pair: List<Traveler> = [
  Traveler { start: 0, interval: 2, length: 4, subject: :bird },
  Traveler { start: 6, interval: 3, length: 3, subject: :drink },
]

test "one traveler's word can settle another's" {
  // ..EA could only be RHEA, and then the drink is ALE.
  expect has_one_solution(pair, parse_belt("....E.A"), 100)

  // Of COOT and CROW, only the first starts a drink, which is TEA.
  expect has_one_solution(pair, parse_belt("C"), 100)
}

test "a belt with several solutions, or none, is turned down" {
  expect not has_one_solution(pair, blank_belt, 1000)
  expect not has_one_solution(pair, parse_belt("C.R"), 1000)
}

test "a search that takes too many tries is turned down" {
  // It has to try COOT, TEA and CROW.
  expect has_one_solution(pair, parse_belt("C"), 3)
  expect not has_one_solution(pair, parse_belt("C"), 2)
}

test "it agrees with trying every pair of words" (
  first: Traveler,
  second: Traveler,
  pick: u8,
  hidden: u16,
) {
  solutions = every_solution(first, second, blank_belt)
  var belt = if solutions.is_empty() {
    blank_belt
  } else {
    copy solutions[Int(pick) % solutions.size]
  }

  for place in 0..13 {
    if (hidden >> place) & 1 == 1 { belt[place] = none }
  }

  is_unique = every_solution(first, second, belt).size == 1
  expect has_one_solution([first, second], belt, 100_000) == is_unique
}

fn every_solution(first: Traveler, second: Traveler, belt: Belt) -> List<Belt> {
  first.fitting_words(belt).flat_map(word => {
    written = first.write(word, belt)
    second.fitting_words(written).map(other => second.write(other, written))
  })
}
