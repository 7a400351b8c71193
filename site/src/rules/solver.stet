// Solves a puzzle by the original words, to find out whether it's a fair one.
import ./belt { Belt, is_part_of }
import ./travelers { Traveler, reads_an_original }

part proofs/solver

type Search { solutions: Int = 0, words_tried: Int = 0 }

// Whether `finished` keeps the letters that are on the belt, and reads everyone an original word.
pub spec fn solves_by_originals(finished: Belt, travelers: [Traveler], belt: Belt) -> Bool {
  is_part_of(belt, finished)
    and every traveler in travelers { reads_an_original(traveler, finished) }
}

// Whether none of the travelers could tell the two belts apart.
pub spec fn read_alike(one: Belt, other: Belt, travelers: [Traveler]) -> Bool {
  every traveler in travelers {
    every i in 0..traveler.length { one[traveler.place(i)] == other[traveler.place(i)] }
  }
}

pub spec fn has_no_second_solution(travelers: [Traveler], belt: Belt) -> Bool {
  every one: Belt {
    every other: Belt {
      if solves_by_originals(one, travelers, belt) and solves_by_originals(other, travelers, belt) {
        read_alike(one, other, travelers)
      }
    }
  }
}

// Whether just one set of words finishes the belt, and that can be shown without trying more than
// `patience` words. A person has to do much the same search, so the limit keeps a puzzle humane.
pub fn has_one_solution(travelers: [Traveler], belt: Belt, patience: Int) -> Bool {
  claim if result { has_no_second_solution(travelers, belt) }

  var search = Search {}
  search.explore(travelers, belt, patience)
  search.solutions == 1 and search.words_tried <= patience
}

// Tries each word of whoever has the fewest to choose from.
fn Search.explore(edit self, travelers: [Traveler], belt: Belt, patience: Int) {
  claim @solutions >= old @solutions and @words_tried >= old @words_tried

  // It overlooks no solution. Of any two belts, it counts each one that solves the puzzle.
  claim every two: Two {
    @has_counted(old @solutions + two.solutions(travelers, belt), patience)
  }

  unsatisfied = travelers.filter(traveler => not traveler.has_an_original(belt))
  proof only_the_unsatisfied_matter(travelers, unsatisfied, belt)
  next = unsatisfied.min_by(traveler => traveler.fitting_originals(belt).size) else {
    @solutions += 1
    return
  }

  words = next.fitting_originals(belt)
  proof a_solution_uses_a_fitting_word(travelers, belt, next, words)
  for at, word in words {
    invariant every two: Two {
      @has_counted(
        old @solutions + two.solutions_using(words[..at], next, travelers, belt),
        patience,
      )
    }

    @words_tried += 1
    if @solutions > 1 or @words_tried > patience { return }
    written = next.write(word, belt)
    proof writing_its_word_keeps_a_solution(travelers, unsatisfied, belt, next, word, written)
    @explore(unsatisfied, written, patience)

    // Whatever solutions use this word are solutions of what was just explored.
    prove every two: Two {
      two.solutions_using(words[..at + 1], next, travelers, belt)
        <= two.solutions_using(words[..at], next, travelers, belt)
          + two.solutions(unsatisfied, written)
    }
  }
}
