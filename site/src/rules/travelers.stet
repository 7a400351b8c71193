// What a traveler reads, and what they make of it.
import json { Json }
import ./belt { Belt, Letter, Place, place_after, place_count }
import ./subjects { Subject }

pub type Interval = Int where 2 <= it <= 4
pub type WordLength = Int where 3 <= it <= 7

pub data Traveler { start: Place, interval: Interval, length: WordLength, subject: Subject }
pub Traveler is Json

pub type Mood = waiting | stuck | satisfied

// The place of one letter of the traveler's word, where the first letter's position is 0.
pub fn Traveler.place(self, position: Int) -> Place {
  require 0 <= position < @length

  place_after(@start, position * @interval)
}

// The places that the traveler notices, in the order that they read them.
pub fn Traveler.route(self) -> List<Place> {
  claim result.size == @length and result[0] == @start
  claim every i in 1..result.size { result[i] == (result[i - 1] + @interval) % place_count }
  claim every i in 0..result.size { result[i] == @place(i) }

  List.filled_by(@length, position => @place(position))
}

pub fn Traveler.reading(self, belt: Belt) -> List<Letter?> {
  claim result.size == @length
  claim every i in 0..@length { result[i] == belt[@route()[i]] }

  @route().map(place => belt[place])
}

// Whether the word could be written along the route without changing a letter that's there.
pub fn Traveler.fits(self, word: Str, belt: Belt) -> Bool {
  claim result
    == (word.size == @length
      and every i in 0..@length { belt[@place(i)] is none or belt[@place(i)] == some(word[i]) })

  if word.size != @length { return false }
  for position in 0..@length {
    if belt[@place(position)] is some(letter) and letter != word[position] { return false }
  }

  true
}

pub fn Traveler.fitting_words(self, belt: Belt) -> List<Text> {
  claim every word: Text {
    result.has(word) == (@subject.words().has(word) and @fits(word, belt))
  }

  claim result.size == @subject.words().count(word => @fits(word, belt))

  // Nobody is left waiting with "0 words fit", unless the player has crossed off all that do, and
  // nobody is called stuck while Peek offers them a word.
  claim result.is_empty() == (@mood(belt) == :stuck)

  @subject.words().filter(word => @fits(word, belt))
}

// This is what it means to read a word. The code never calls it, so it can judge the code.
pub spec fn reads_a_word(traveler: Traveler, belt: Belt) -> Bool {
  any word in traveler.subject.words() {
    word.size == traveler.length
      and every i in 0..traveler.length { belt[traveler.place(i)] == some(word[i]) }
  }
}

pub fn Traveler.mood(self, belt: Belt) -> Mood {
  claim (result == :stuck) == every word in @subject.words() { not @fits(word, belt) }
  claim (result == :satisfied) == reads_a_word(self, belt)

  if not @subject.words().any(word => @fits(word, belt)) { return :stuck }
  for position in 0..@length {
    if belt[@place(position)] is none { return :waiting }
  }

  :satisfied
}

// The builder and the solver go by these three, which know nothing of any word that's added.
pub spec fn reads_an_original(traveler: Traveler, belt: Belt) -> Bool {
  any word in traveler.subject.original_words() {
    word.size == traveler.length
      and every i in 0..traveler.length { belt[traveler.place(i)] == some(word[i]) }
  }
}

pub fn Traveler.fitting_originals(self, belt: Belt) -> List<Text> {
  claim every word: Text {
    result.has(word) == (@subject.original_words().has(word) and @fits(word, belt))
  }

  @subject.original_words().filter(word => @fits(word, belt))
}

pub fn Traveler.has_an_original(self, belt: Belt) -> Bool {
  claim result == reads_an_original(self, belt)

  for position in 0..@length {
    if belt[@place(position)] is none { return false }
  }

  @subject.original_words().any(word => @fits(word, belt))
}

// Returns the belt with a word written along the route, over any letters that were there.
pub fn Traveler.write(self, word: Str, belt: Belt) -> Belt {
  require word.size == @length
  claim every i in 0..@length { result[@place(i)] == Letter.of(word[i]) }
  claim every place in 0..place_count { @route().has(place) or result[place] == belt[place] }

  var written = belt
  for position in 0..@length { written[@place(position)] = Letter.of(word[position]) }
  written
}

// Nobody needs two different letters on one suitcase, even if their route laps the belt.
pub proof fn no_place_is_read_twice(traveler: Traveler, earlier: Int, later: Int) {
  require 0 <= earlier < later < traveler.length
  claim traveler.place(earlier) != traveler.place(later)
}

// It would be cruel to call someone stuck when just filling in blanks could satisfy them.
pub proof fn hope_is_never_called_stuck(traveler: Traveler, belt: Belt, finished: Belt) {
  require every place in 0..place_count { belt[place] is none or belt[place] == finished[place] }
  require reads_a_word(traveler, finished)
  claim traveler.mood(belt) != :stuck
}
