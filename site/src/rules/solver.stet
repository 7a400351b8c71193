// Solves a puzzle, to find out whether it's a fair one.
import ./belt { Belt }
import ./travelers { Traveler }

type Search { solutions: Int = 0, words_tried: Int = 0 }

// Whether just one set of words finishes the belt, and that can be shown without trying more than
// `patience` words. A person has to do much the same search, so the limit keeps a puzzle humane.
pub fn has_one_solution(travelers: [Traveler], belt: Belt, patience: Int) -> Bool {
  var search = Search {}
  search.explore(travelers, belt, patience)
  search.solutions == 1 and search.words_tried <= patience
}

// Tries each word of whoever has the fewest to choose from.
fn Search.explore(edit self, travelers: [Traveler], belt: Belt, patience: Int) {
  unsatisfied = travelers.filter(traveler => traveler.mood(belt) != :satisfied)
  next = unsatisfied.min_by(traveler => traveler.fitting_words(belt).size) else {
    @solutions += 1
    return
  }

  for word in next.fitting_words(belt) {
    @words_tried += 1
    if @solutions > 1 or @words_tried > patience { return }
    @explore(unsatisfied, next.write(word, belt), patience)
  }
}
