// A puzzle is a complete working belt, with most of its letters hidden.
import ./belt { Belt, Place, is_part_of, place_count }
import ./solver { solves }
import ./travelers { Traveler, reads_a_word }

// `printed` has the letters that the player starts with. Only this file can make a Puzzle.
pub type Puzzle {
  pub readonly travelers: List<Traveler>,
  pub readonly solution: Belt,
  pub readonly printed: Belt,
}
  claim every place in 0..place_count { @solution[place] is not none }
  claim every traveler in @travelers { reads_a_word(traveler, @solution) }
  claim every place in 0..place_count {
    @printed[place] is none or @printed[place] == @solution[place]
  }
  // No suitcase is left that nobody looks at.
  claim every place in 0..place_count {
    any traveler in @travelers { traveler.route().has(place) }
  }

// Returns none unless the solution works by the original words, and has the printed letters.
pub fn Puzzle.of(take travelers: List<Traveler>, solution: Belt, printed: Belt) -> Puzzle? {
  spec all_are_read = every place in 0..place_count {
    any traveler in (old travelers) { traveler.route().has(place) }
  }

  claim (result is not none) == (all_are_read and solves(solution, travelers, printed))
  claim if result is some(made) {
    made.travelers == travelers and made.solution == solution and made.printed == printed
  }

  if travelers.any(traveler => not traveler.has_an_original(solution)) { return none }
  if not is_complete(travelers, solution, printed) { return none }
  Puzzle { travelers, solution, printed }
}

// The same for a charter, whose maker may use added words too.
pub fn Puzzle.of_any_words(
  take travelers: List<Traveler>,
  solution: Belt,
  printed: Belt,
) -> Puzzle? {
  spec all_are_read = every place in 0..place_count {
    any traveler in (old travelers) { traveler.route().has(place) }
  }

  claim (result is not none) == (all_are_read and works(solution, travelers, printed))
  claim if result is some(made) {
    made.travelers == travelers and made.solution == solution and made.printed == printed
  }

  if travelers.any(traveler => traveler.mood(solution) != :satisfied) { return none }
  if not is_complete(travelers, solution, printed) { return none }
  Puzzle { travelers, solution, printed }
}

// Whether each suitcase has a reader and a letter, and none is misprinted.
fn is_complete(travelers: [Traveler], solution: Belt, printed: Belt) -> Bool {
  for place in 0..place_count {
    if solution[place] is none { return false }
    if printed[place] is not none and printed[place] != solution[place] { return false }
    if not travelers.any(traveler => traveler.route().has(place)) { return false }
  }

  true
}

// Whether `finished` keeps the letters on the belt, and reads everyone a word, original or added.
pub spec fn works(finished: Belt, travelers: [Traveler], belt: Belt) -> Bool {
  is_part_of(belt, finished) and every traveler in travelers { reads_a_word(traveler, finished) }
}

// Whether the working belt is the only way to finish the printed letters with original words.
pub spec fn Puzzle.has_one_solution(self) -> Bool {
  every finished: Belt {
    solves(finished, @travelers, @printed) == (finished == @solution)
  }
}

// A traveler is known by their index, which is called `who` throughout.
pub fn Puzzle.everyone(self) -> List<Int> { List.filled_by(@travelers.size, who => who) }
