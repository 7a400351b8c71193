// Why the solver overlooks no solution. The proof follows any two belts through the search.
part of solver

spec data Two { one: Belt, other: Belt }

// A search stops at its second solution, or when its patience runs out.
spec fn Search.has_counted(self, count: Int, patience: Int) -> Bool {
  @solutions >= min(count, 2) or @words_tried > patience
}

// How many different solutions there are among the two belts.
spec fn Two.solutions(self, travelers: [Traveler], belt: Belt) -> Int {
  tally(
    solves_by_originals(@one, travelers, belt),
    solves_by_originals(@other, travelers, belt),
    read_alike(@one, @other, travelers),
  )
}

// How many of those read one of these words to the traveler.
spec fn Two.solutions_using(
  self,
  words: [Text],
  reader: Traveler,
  travelers: [Traveler],
  belt: Belt,
) -> Int {
  tally(
    solves_by_originals(@one, travelers, belt) and reads_one_of(reader, words, @one),
    solves_by_originals(@other, travelers, belt) and reads_one_of(reader, words, @other),
    read_alike(@one, @other, travelers),
  )
}

spec fn tally(one: Bool, other: Bool, are_alike: Bool) -> Int {
  if one and other and not are_alike { 2 } else if one or other { 1 } else { 0 }
}

spec fn reads_one_of(traveler: Traveler, words: [Text], belt: Belt) -> Bool {
  any word in words { traveler.fits(word, belt) }
}

proof fn only_the_unsatisfied_matter(travelers: [Traveler], unsatisfied: [Traveler], belt: Belt) {
  require every traveler in travelers {
    unsatisfied.has(traveler) or reads_an_original(traveler, belt)
  }

  claim every two: Two {
    if solves_by_originals(two.one, travelers, belt)
        and solves_by_originals(two.other, travelers, belt)
        and read_alike(two.one, two.other, unsatisfied) {
      read_alike(two.one, two.other, travelers)
    }
  }
}

proof fn a_solution_uses_a_fitting_word(
  travelers: [Traveler],
  belt: Belt,
  next: Traveler,
  words: [Text],
) {
  require travelers.has(next)
  require every word in next.subject.original_words() {
    if next.fits(word, belt) { words.has(word) }
  }

  claim every finished: Belt {
    if solves_by_originals(finished, travelers, belt) { reads_one_of(next, words, finished) }
  }
}

proof fn writing_its_word_keeps_a_solution(
  travelers: [Traveler],
  unsatisfied: [Traveler],
  belt: Belt,
  next: Traveler,
  word: Str,
  written: Belt,
) {
  require travelers.has(next) and every traveler in unsatisfied { travelers.has(traveler) }
  require word.size == next.length and written == next.write(word, belt)
  claim every finished: Belt {
    if solves_by_originals(finished, travelers, belt) and next.fits(word, finished) {
      solves_by_originals(finished, unsatisfied, written)
    }
  }
}
