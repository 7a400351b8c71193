// Find a word: the words that a new traveler could read on a draft.
import ./belt { Belt, Place, is_part_of, place_count }
import ./draft { Draft }
import ./subjects { Subject }
import ./travelers { Traveler }

// `shared` is how many of the word's letters are on the belt already.
pub data Placing { key word: Text, traveler: Traveler, shared: Size }

// Each word once, at its best placing. Those that share most come first.
pub fn find_words(draft: Draft, subject: Subject) -> List<Placing> {
  claim every found in result {
    subject.words().has(found.word)
      and found.traveler.subject == subject
      and may_place(draft, found.traveler, found.word)
  }

  // So when the page says that there's none, there is none.
  claim every word in subject.words() {
    if can_be_placed(draft, subject, word) {
      any found in result { found.word == word }
    }
  }

  unread = draft.unread()
  var placings = List<Placing>()
  words = subject.words()
  for at, word in words {
    invariant every done in words[..at] {
      if can_be_placed(draft, subject, done) {
        any found in placings { found.word == done }
      }
    }

    if best_placing(draft, unread, subject, word) is some(found) { placings.push(found) }
  }

  placings.sorted_by(found => (-found.shared, found.word[..]))
}

spec fn may_place(draft: Draft, traveler: Traveler, word: Str) -> Bool {
  draft.has_room_on(traveler.start)
    and traveler.fits(word, draft.letters)
    and (draft.unread().is_empty() or any place in draft.unread() { traveler.route().has(place) })
}

spec fn can_be_placed(draft: Draft, subject: Subject, word: Str) -> Bool {
  any traveler: Traveler {
    traveler.subject == subject and may_place(draft, traveler, word)
  }
}

// Of those that share equally, the first to be tried wins.
fn best_placing(draft: Draft, unread: [Place], subject: Subject, word: Str) -> Placing? {
  proved require unread == draft.unread()
  claim if result is none { not can_be_placed(draft, subject, word) }
  claim if result is some(found) {
    found.word == word
      and found.traveler.subject == subject
      and may_place(draft, found.traveler, word)
  }

  var best: Placing? = none
  for start in 0..place_count {
    if not draft.has_room_on(start) { continue }
    for interval in 2..=4 {
      invariant best is not none or every tried: Traveler {
        (tried.start, tried.interval) >= (start, interval)
          or tried.subject != subject
          or not may_place(draft, tried, word)
      }

      traveler = Traveler { start, interval, length: word.size, subject }
      if not traveler.fits(word, draft.letters) { continue }
      route = traveler.route()
      if not unread.is_empty() and not unread.any(place => route.has(place)) { continue }
      shared = route.count(place => draft.letters[place] is not none)
      if best is some(earlier) and earlier.shared >= shared { continue }
      best = Placing { word, traveler, shared }
    }
  }

  best
}

// Adds the traveler and writes the word. Returns false if the draft has no place for them.
pub fn Placing.add_to(self, edit draft: Draft) -> Bool {
  // It never changes a letter that the maker has placed.
  claim is_part_of(old draft.letters, draft.letters) and draft.printed == old draft.printed

  if not @traveler.fits(@word, draft.letters) or not draft.add(@traveler) { return false }
  draft.reletter(@traveler.write(@word, draft.letters))
  true
}
