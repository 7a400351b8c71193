// The five checks that a draft has to pass before it can be shared.
import ./belt { Belt, Place, is_part_of, place_count, spell }
import ./draft { Draft }
import ./puzzle { solves_by_any_words }
import ./travelers { Traveler, reads_a_word }

part proofs/checks

const min_travelers = 3

pub type Fault =
  | too_few
  | unread(List<Place>)
  | no_word(List<Int>)
  | wholly_printed(List<Int>)
  | could_read(who: Int, word: Text)

pub spec fn passes_first_four(draft: Draft) -> Bool {
  draft.travelers.size >= 3
    and (every place in 0..place_count {
      any traveler in draft.travelers { traveler.route().has(place) }
    })
    and (every traveler in draft.travelers { reads_a_word(traveler, draft.letters) })
    and (every traveler in draft.travelers {
      any place in traveler.route() { draft.printed[place] is none }
    })
}

pub spec fn passes_fifth(draft: Draft) -> Bool {
  every finished: Belt {
    if solves_by_any_words(finished, draft.travelers, draft.printed) { finished == draft.letters }
  }
}

// The first of checks 1 to 4 that fails. Those are all that a link has to pass.
pub fn basic_fault(draft: Draft) -> Fault? {
  claim (result is none) == passes_first_four(draft)

  if draft.travelers.size < min_travelers { return :too_few }
  unread = draft.unread()
  if not unread.is_empty() { return :unread(unread) }
  scene = draft.scene()
  wordless = scene.everyone().filter(who => scene.mood(who) != :satisfied)
  if not wordless.is_empty() { return :no_word(wordless) }
  given_away = scene.everyone().filter(who => {
    draft.travelers[who].route().all(place => draft.printed[place] is not none)
  })

  if given_away.is_empty() { none } else { :wholly_printed(given_away) }
}

// The first of all five that fails.
pub fn first_fault(draft: Draft) -> Fault? {
  claim (result is none) == (passes_first_four(draft) and passes_fifth(draft))

  // The maker is never sent after a word that no solution has.
  claim if result is some(:could_read(who, word)) {
    any other: Belt {
      solves_by_any_words(other, draft.travelers, draft.printed)
        and word == spell(draft.travelers[who].reading(other))
        and draft.travelers[who].reading(other) != draft.travelers[who].reading(draft.letters)
    }
  }

  if basic_fault(draft) is some(fault) { return fault }
  rival = try another_solution(draft.travelers, draft.printed, draft.letters)
  reader = draft.travelers.find_where(one => one.reading(rival) != one.reading(draft.letters))
    else panic("a suitcase has no reader")
  :could_read(reader, spell(draft.travelers[reader].reading(rival)))
}

// Finishes the belt in any way but the known one, by trying each word of whoever has the fewest.
// Unlike the nightly solver, it counts added words and never gives up.
fn another_solution(travelers: [Traveler], belt: Belt, known: Belt) -> Belt? {
  proved require blanks_have_readers(travelers, belt)
  claim if result is some(found) {
    solves_by_any_words(found, travelers, belt) and found != known
  }

  claim if result is none {
    every finished: Belt {
      if solves_by_any_words(finished, travelers, belt) { finished == known }
    }
  }

  next = travelers.min_by(traveler => traveler.fitting_words(belt).size) else {
    return if belt == known { none } else { belt }
  }

  others = travelers.filter(traveler => traveler != next)
  words = next.fitting_words(belt)
  for at, word in words {
    invariant every finished: Belt {
      if solves_by_any_words(finished, travelers, belt)
          and any tried in words[..at] { next.fits(tried, finished) } {
        finished == known
      }
    }

    written = next.write(word, belt)
    if next.reading(written).has(none) { panic("a listed word isn't all letters") }
    proof writing_a_word_settles_its_reader(travelers, others, next, word, belt, written)
    if another_solution(others, written, known) is some(found) { return found }
  }

  proof a_solution_uses_a_fitting_word(travelers, belt, next, words)
  none
}

spec fn blanks_have_readers(travelers: [Traveler], belt: Belt) -> Bool {
  every place in 0..place_count {
    belt[place] is not none or any traveler in travelers { traveler.route().has(place) }
  }
}
