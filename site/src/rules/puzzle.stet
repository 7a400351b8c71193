// A puzzle is a complete working belt, with most of its letters hidden.
import ./belt { Belt, Place, is_part_of, place_count }
import ./solver { solves_by_originals }
import ./travelers { Traveler, reads_a_word }

// `printed` has the letters that the player starts with. Only this file can make a Puzzle.
pub type Puzzle {
  pub readonly travelers: List<Traveler>,
  pub readonly solution: Belt,
  pub readonly printed: Belt,
}
  claim every place in 0..place_count { @solution[place] is not none }
  claim every traveler in @travelers { reads_a_word(traveler, @solution) }
  claim every place in 0..place_count {
    @printed[place] is none or @printed[place] == @solution[place]
  }
  // No suitcase is left that nobody looks at.
  claim every place in 0..place_count {
    any traveler in @travelers { traveler.route().has(place) }
  }

// Returns none unless the solution works by the original words, and has the printed letters.
pub fn Puzzle.of_originals(
  take travelers: List<Traveler>,
  solution: Belt,
  printed: Belt,
) -> Puzzle? {
  claim (result is not none)
    == (reads_every_suitcase(travelers) and solves_by_originals(solution, travelers, printed))
  claim if result is some(made) {
    made.travelers == travelers and made.solution == solution and made.printed == printed
  }

  if travelers.any(traveler => not traveler.has_an_original(solution)) { return none }
  Puzzle.if_complete(travelers, solution, printed)
}

// The same for a charter, whose maker may use added words too. It's a function of its own, so that
// the compiler can see that the builder never asks for those.
pub fn Puzzle.of_any_words(
  take travelers: List<Traveler>,
  solution: Belt,
  printed: Belt,
) -> Puzzle? {
  claim (result is not none)
    == (reads_every_suitcase(travelers) and solves_by_any_words(solution, travelers, printed))
  claim if result is some(made) {
    made.travelers == travelers and made.solution == solution and made.printed == printed
  }

  if travelers.any(traveler => traveler.mood(solution) != :satisfied) { return none }
  Puzzle.if_complete(travelers, solution, printed)
}

// Returns none unless each suitcase has a reader and a letter, and none is misprinted.
fn Puzzle.if_complete(take travelers: List<Traveler>, solution: Belt, printed: Belt) -> Puzzle? {
  proved require every traveler in travelers { reads_a_word(traveler, solution) }

  for place in 0..place_count {
    if solution[place] is none { return none }
    if printed[place] is not none and printed[place] != solution[place] { return none }
    if not travelers.any(traveler => traveler.route().has(place)) { return none }
  }

  Puzzle { travelers, solution, printed }
}

spec fn reads_every_suitcase(travelers: [Traveler]) -> Bool {
  every place in 0..place_count {
    any traveler in travelers { traveler.route().has(place) }
  }
}

// Whether `finished` keeps the letters on the belt, and reads everyone a word, original or added.
pub spec fn solves_by_any_words(finished: Belt, travelers: [Traveler], belt: Belt) -> Bool {
  is_part_of(belt, finished) and every traveler in travelers { reads_a_word(traveler, finished) }
}

// Whether the working belt is the only way to finish the printed letters with original words.
pub spec fn Puzzle.has_one_solution(self) -> Bool {
  every finished: Belt {
    solves_by_originals(finished, @travelers, @printed) == (finished == @solution)
  }
}

// A traveler is known by their index, which is called `who` throughout.
pub fn Puzzle.everyone(self) -> List<Int> { List.filled_by(@travelers.size, who => who) }
