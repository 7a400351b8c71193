import random
import ./belt { all_places, spell }
import ./draft { bird, draft_of, panda_draft, plant, weather }
import ./flights { Flight }

fn listed(draft: Draft, subject: Subject) -> List<Text> {
  find_words(draft, subject).map(found => {
    "{found.word} {found.traveler.interval} from {found.traveler.start + 1}"
  })
}

test "88 trees and flowers go with PENGUIN" {
  var draft = draft_of([bird], "P.IE.NN..G..U")
  found = listed(draft, :plant)
  expect found.size == 88
  expect found[..4] == ["ASPEN 3 from 8", "LINDEN 4 from 12", "PINE 4 from 12", "PINK 4 from 12"]
  expect find_words(draft, :plant)[0].add_to(edit draft)
  expect draft == draft_of([bird, plant], "P.IE.NNA.GS.U")
  expect listed(draft, :weather)[0] == "SUN 2 from 11"
}

test "the last suitcases take an animal, but no fruit or vegetable" {
  draft = draft_of([bird, plant, weather], "PNIE.NNA.GS.U")
  expect listed(draft, :produce) == []
  expect listed(draft, :animal)[..3] == ["WASP 3 from 5", "MANTA 3 from 9", "PANDA 3 from 9"]
}

test "once every suitcase has a reader, any route will do" {
  seven = Flight { night: 1, number: 6 }.puzzle()
  var draft = draft_of(seven.travelers, spell(seven.solution))
  expect Subject.all.all(subject => listed(draft, subject) == [])
  draft.remove(4)
  expect draft.unread() == [] and listed(draft, :vehicle) == ["VAN 2 from 7"]
}

test "Find a word agrees with ranking every placing, for any part of a flight" (
  flight: Flight,
  subject: Subject,
  seed: u32,
) {
  set_time_limit(5m)
  built = flight.puzzle()
  var rng = random.new(seed), letters = copy built.solution
  for place in rng.sample(all_places, rng.below(14)) { letters[place] = none }
  draft = draft_of(rng.sample(built.travelers, rng.below(built.travelers.size + 1)), spell(letters))
  expect listed(draft, subject) == listed_slowly(draft.travelers, spell(letters), subject)
}

// This ranks every placing of every word, and then keeps each word's first.
fn listed_slowly(travelers: [Traveler], belt: Str, subject: Subject) -> List<Text> {
  if travelers.size == 7 { return [] }
  seen = Set.of(travelers.flat_map(one => counted_out(one.start, one.interval, one.length)))
  var ranked = List<(Int, Text, Int, Int)>()
  for word in subject.words() {
    for mark in 0..13 {
      if travelers.any(one => one.start == mark) { continue }
      for interval in [2, 3, 4] {
        places = counted_out(mark, interval, word.size)
        var shared = 0, changed = 0
        for i, place in places {
          if belt[place] == word[i] { shared += 1 } else if belt[place] != '.' { changed += 1 }
        }

        if changed > 0 or (seen.size < 13 and places.all(place => seen.has(place))) { continue }
        ranked.push((-shared, word, mark, interval))
      }
    }
  }

  var lines = Map<Text, Text>()
  for (_, word, mark, interval) in ranked.sorted() {
    if not lines.has(word) { lines[word] = "{word} {interval} from {mark + 1}" }
  }

  lines.values()
}

fn counted_out(mark: Int, interval: Int, length: Int) -> List<Int> {
  List.filled_by(length, i => (mark + i * interval) % 13)
}
