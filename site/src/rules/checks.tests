import random
import ./belt { all_places }
import ./draft { animal, bird, draft_of, panda_draft, plant, weather }
import ./flights { Flight }
import ./solver { with_word }

test "each check is reached only when those before it hold" {
  expect first_fault(Draft()) == :too_few
  expect first_fault(draft_of([bird, plant], "P.IE.NNA.GS.U")) == :too_few
  expect first_fault(draft_of([bird, plant, weather], "X")) == :unread([4, 8, 11])
  four = [bird, plant, animal, weather]
  expect first_fault(draft_of(four, "XNIEDNNA.GSAU", printed: [2, 11, 13])) == :no_word([0, 1, 2])
  expect first_fault(panda_draft([2, 11, 13])) == :wholly_printed([3])
  expect first_fault(panda_draft([])) == :could_read(2, "MANTA")
  expect first_fault(panda_draft([1, 9])) is none
}

test "an added word can be the answer, or a second one" {
  peas = Traveler { start: 1, interval: 3, length: 4, subject: :produce }
  tape = Traveler { start: 8, interval: 3, length: 4, subject: :tool }
  expect first_fault(draft_of([bird, plant, peas, tape], "PPIEENNATGSAU")) is none

  nightly = Flight { night: 1, number: 2 }.puzzle()
  copied = draft_of(nightly.travelers, "PPUAYONJWPATS", printed: [1, 2, 10, 11, 12])
  expect first_fault(copied) == :could_read(2, "CARP")
}

test "the fifth check agrees with brute force, whichever letters are printed" (
  flight: Flight,
  seed: u32,
) {
  set_time_limit(5m)
  built = flight.puzzle()
  var rng = random.new(seed)
  suitcases = rng.sample(all_places, rng.below(3)).map(place => place + 1)
  draft = draft_of(built.travelers, spell(built.solution), printed: suitcases)
  solutions = every_working_belt(draft.travelers, draft.printed)
  match first_fault(draft) {
    none => expect solutions == [draft.letters]
    some(:could_read(who, word)) => {
      expect solutions.any(belt => spell(draft.travelers[who].reading(belt)) == word)
      expect word != spell(draft.travelers[who].reading(draft.letters))
    }
    some(_) => panic("an earlier check failed")
  }
}

fn every_working_belt(travelers: [Traveler], belt: Belt) -> List<Belt> {
  first = travelers.first() else return [belt]
  first.subject.words()
    .filter_map(word => with_word(belt, first, word))
    .flat_map(written => every_working_belt(travelers[1..], written))
}

// A search for the draft that takes the most tries came up with this one, at about 2,300.
test "the fifth check doesn't give up on a hard draft" {
  crowd = [(2, 2, 3), (4, 3, 3), (5, 3, 5), (9, 4, 3), (12, 2, 4)].map(
    ((start, interval, length)) => Traveler { start, interval, length, subject: :animal }
  )
  expect first_fault(draft_of(crowd, "AAEMMBUORRAEL")) is none
}
