// A flight that's being made.
import json { Json }
import ./belt { Belt, Place, all_places, blank_belt, place_count }
import ./scene { Scene }
import ./travelers { Traveler }

pub const max_travelers = 7

pub type Draft {
  pub readonly travelers: List<Traveler>,
  pub readonly letters: Belt,
  pub readonly printed: Belt,
}
  claim @travelers.size <= max_travelers
  // They stand on different marks, and a draft doesn't remember the order in which they came.
  // allow(slow-guard): the claim above allows only seven.
  claim every later in 0..@travelers.size {
    every earlier in 0..later { @travelers[earlier].start < @travelers[later].start }
  }
  claim every place in 0..place_count {
    @printed[place] is none or @printed[place] == @letters[place]
  }

// A saved draft that breaks those claims can't be read.
pub Draft is Json

pub fn Draft.new() -> Draft {
  Draft { travelers: [], letters: blank_belt, printed: blank_belt }
}

// Returns none if these break any of a draft's rules.
pub fn Draft.of(take travelers: List<Traveler>, letters: Belt, printed: Belt) -> Draft? {
  claim every draft: Draft {
    (result == some(draft))
      == (draft.travelers == travelers and draft.letters == letters and draft.printed == printed)
  }

  if travelers.size > max_travelers { return none }
  for later in 0..travelers.size {
    if travelers[..later].any(earlier => earlier.start >= travelers[later].start) { return none }
  }

  for place in 0..place_count {
    if printed[place] is not none and printed[place] != letters[place] { return none }
  }

  Draft { travelers, letters, printed }
}

pub fn Draft.scene(self) -> Scene { Scene(@travelers, @letters, @printed) }

pub fn Draft.who_is_on(self, mark: Place) -> Int? {
  @travelers.find_where(traveler => traveler.start == mark)
}

pub fn Draft.is_full(self) -> Bool { @travelers.size == max_travelers }

pub fn Draft.has_room_on(self, mark: Place) -> Bool {
  claim result == (@travelers.size < 7 and every other in @travelers { other.start != mark })

  not @is_full() and @who_is_on(mark) is none
}

pub fn Draft.unread(self) -> List<Place> {
  claim every place in 0..place_count {
    result.has(place) == every traveler in @travelers { not traveler.route().has(place) }
  }

  all_places.filter(place => @travelers.all(traveler => not traveler.route().has(place)))
}

// Returns false, and changes nothing, if there's no room.
pub fn Draft.add(edit self, traveler: Traveler) -> Bool {
  claim result == old @has_room_on(traveler.start)
  claim every other: Traveler {
    @travelers.has(other) == (old @travelers.has(other) or (result and other == traveler))
  }

  claim @letters == old @letters and @printed == old @printed

  if not @has_room_on(traveler.start) { return false }
  who = @travelers.find_where(other => other.start > traveler.start) else @travelers.size
  @travelers.insert(who, traveler)
  true
}

pub fn Draft.remove(edit self, who: Int) {
  require 0 <= who < @travelers.size
  claim @travelers == (old @travelers).without(who)
  claim @letters == old @letters and @printed == old @printed

  _ = @travelers.remove(who)
}

// Returns false, and changes nothing, if someone else has the mark.
pub fn Draft.change(edit self, who: Int, traveler: Traveler) -> Bool {
  require 0 <= who < @travelers.size
  spec others = (old @travelers).without(who)
  claim result == every other in others { other.start != traveler.start }
  claim if result {
    every other: Traveler {
      @travelers.has(other) == (others.has(other) or other == traveler)
    }
  } else {
    self == old self
  }

  claim @letters == old @letters and @printed == old @printed

  var changed = copy self
  changed.remove(who)
  if not changed.add(traveler) { return false }
  self = changed
  true
}

// A printed suitcase stays printed, with its new letter, unless it's erased.
pub fn Draft.reletter(edit self, letters: Belt) {
  claim @travelers == old @travelers and @letters == letters
  claim every place in 0..place_count {
    (@printed[place] is not none)
      == (old @printed[place] is not none and letters[place] is not none)
  }

  var printed = blank_belt
  for place in 0..place_count {
    if @printed[place] is not none { printed[place] = letters[place] }
  }

  @letters = letters
  @printed = printed
}

// A blank suitcase stays unmarked.
pub fn Draft.toggle_printed(edit self, place: Place) {
  claim @travelers == old @travelers and @letters == old @letters
  claim (@printed[place] is not none)
    == (old @printed[place] is none and @letters[place] is not none)
  claim every other in 0..place_count { other == place or @printed[other] == old @printed[other] }

  @printed[place] = if @printed[place] is none { @letters[place] } else { none }
}
