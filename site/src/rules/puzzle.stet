// A puzzle is a complete working belt, with most of its letters hidden.
import ./belt { Belt, Place, place_count }
import ./solver { solves }
import ./travelers { Traveler, reads_a_word, reads_an_original }

// `printed` has the letters that the player starts with. Only `Puzzle.of` can make a Puzzle.
pub type Puzzle {
  pub readonly travelers: List<Traveler>,
  pub readonly solution: Belt,
  pub readonly printed: Belt,
}
  claim every place in 0..place_count { @solution[place] is not none }
  claim every traveler in @travelers { reads_a_word(traveler, @solution) }
  claim every traveler in @travelers { reads_an_original(traveler, @solution) }
  claim every place in 0..place_count {
    @printed[place] is none or @printed[place] == @solution[place]
  }
  // No suitcase is left that nobody looks at.
  claim every place in 0..place_count {
    any traveler in @travelers { traveler.route().has(place) }
  }

// Returns none unless the solution works by the original words, and has the printed letters.
pub fn Puzzle.of(take travelers: List<Traveler>, solution: Belt, printed: Belt) -> Puzzle? {
  spec all_are_read = every place in 0..place_count {
    any traveler in (old travelers) { traveler.route().has(place) }
  }

  claim (result is not none) == (all_are_read and solves(solution, travelers, printed))
  claim if result is some(made) {
    made.travelers == travelers and made.solution == solution and made.printed == printed
  }

  if travelers.any(traveler => not traveler.has_an_original(solution)) { return none }
  for place in 0..place_count {
    if solution[place] is none { return none }
    if printed[place] is not none and printed[place] != solution[place] { return none }
    if not travelers.any(traveler => traveler.route().has(place)) { return none }
  }

  Puzzle { travelers, solution, printed }
}

// Whether the working belt is the only way to finish the printed letters with original words.
pub spec fn Puzzle.has_one_solution(self) -> Bool {
  every finished: Belt {
    solves(finished, @travelers, @printed) == (finished == @solution)
  }
}

// A traveler is known by their index, which is called `who` throughout.
pub fn Puzzle.everyone(self) -> List<Int> { List.filled_by(@travelers.size, who => who) }

pub fn Puzzle.readers_of(self, place: Place) -> List<Int> {
  @everyone().filter(who => @travelers[who].route().has(place))
}
