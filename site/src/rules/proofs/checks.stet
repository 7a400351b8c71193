// Why the search for another solution finds only real ones, and overlooks none.
part of checks

proof fn writing_a_word_settles_its_reader(
  travelers: [Traveler],
  others: [Traveler],
  next: Traveler,
  word: Text,
  belt: Belt,
  written: Belt,
) {
  require travelers.has(next) and every traveler in others { travelers.has(traveler) }
  require every traveler in travelers { traveler == next or others.has(traveler) }
  require next.subject.words().has(word) and next.fits(word, belt)
  require written == next.write(word, belt) and not next.reading(written).has(none)
  require blanks_have_readers(travelers, belt)
  claim blanks_have_readers(others, written)
  claim every finished: Belt {
    solves_by_any_words(finished, others, written)
      == (solves_by_any_words(finished, travelers, belt) and next.fits(word, finished))
  }

  prove every i in 0..next.length { written[next.place(i)] == some(word[i]) }

  a_fitting_word_only_fills_blanks(next, word, belt, written)
  prove every finished: Belt {
    if is_part_of(written, finished) { next.fits(word, finished) and reads_a_word(next, finished) }
  }

  prove every finished: Belt {
    if solves_by_any_words(finished, travelers, belt) and next.fits(word, finished) {
      is_part_of(written, finished)
    }
  }
}

proof fn a_fitting_word_only_fills_blanks(next: Traveler, word: Str, belt: Belt, written: Belt) {
  require next.fits(word, belt)
  require every i in 0..next.length { written[next.place(i)] == some(word[i]) }
  require every place in 0..place_count {
    written[place] == belt[place] or any i in 0..next.length { next.place(i) == place }
  }

  claim is_part_of(belt, written)
  claim every finished: Belt {
    if is_part_of(belt, finished)
        and every i in 0..next.length { finished[next.place(i)] == some(word[i]) } {
      is_part_of(written, finished)
    }
  }
}

proof fn a_solution_uses_a_fitting_word(
  travelers: [Traveler],
  belt: Belt,
  next: Traveler,
  words: [Text],
) {
  require travelers.has(next)
  require every word in next.subject.words() {
    if next.fits(word, belt) { words.has(word) }
  }

  claim every finished: Belt {
    if solves_by_any_words(finished, travelers, belt) {
      any word in words { next.fits(word, finished) }
    }
  }
}
