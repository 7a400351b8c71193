// The travelers and the letters that are in sight, whether a flight is being played or made.
import ./belt { Belt, Place, is_part_of }
import ./crosses { Crosses }
import ./travelers { Mood, Traveler }

pub type Scene {
  pub readonly travelers: List<Traveler>,
  pub readonly letters: Belt,
  pub readonly printed: Belt,
}
  claim is_part_of(@printed, @letters)

pub fn Scene.new(take travelers: List<Traveler>, letters: Belt, printed: Belt) -> Scene {
  proved require is_part_of(printed, letters)

  Scene { travelers, letters, printed }
}

pub fn Scene.mood(self, who: Int) -> Mood { @travelers[who].mood(@letters) }

pub fn Scene.everyone(self) -> List<Int> { List.filled_by(@travelers.size, who => who) }

pub fn Scene.readers_of(self, place: Place) -> List<Int> {
  @everyone().filter(who => @travelers[who].route().has(place))
}

// The words that a traveler's count is of.
pub fn Scene.words_left(self, who: Int, crosses: Crosses) -> List<Text> {
  spec reader = @travelers[who]
  claim result == reader.subject.words()
    .filter(word => reader.fits(word, @letters) and not crosses.has(who, word))

  traveler = @travelers[who]
  traveler.subject.words()
    .filter(word => traveler.fits(word, @letters) and not crosses.has(who, word))
}

// A subject's words of the right length. `clashing` ones fit the printed letters, but not the
// player's.
pub data Choices {
  fitting: List<Text>,
  clashing: List<Text>,
  ruled_out: List<Text>,
  crossed_off: List<Text>,
}

pub fn Scene.choices(self, who: Int, crosses: Crosses) -> Choices {
  spec reader = @travelers[who]
  spec listed = reader.subject.words()
  claim result.fitting == @words_left(who, crosses)
  claim every word: Text {
    result.clashing.has(word)
      == (listed.has(word)
        and not crosses.has(who, word)
        and reader.fits(word, @printed)
        and not reader.fits(word, @letters))
  }

  claim every word: Text {
    result.ruled_out.has(word)
      == (listed.has(word)
        and not crosses.has(who, word)
        and word.size == reader.length
        and not reader.fits(word, @printed))
  }

  // No letter or hint has a say in this group.
  claim result.crossed_off
    == listed.filter(word => word.size == reader.length and crosses.has(who, word))

  // No word is lost between the groups, or is in two of them.
  claim every word in listed {
    Int(result.fitting.has(word))
        + Int(result.clashing.has(word))
        + Int(result.ruled_out.has(word))
        + Int(result.crossed_off.has(word))
      == Int(word.size == reader.length)
  }

  traveler = @travelers[who]
  words = traveler.subject.words()
  kept = words.filter(word => word.size == traveler.length and not crosses.has(who, word))
  Choices {
    fitting: @words_left(who, crosses),
    clashing: kept.filter(
      word => traveler.fits(word, @printed) and not traveler.fits(word, @letters)
    ),
    ruled_out: kept.filter(word => not traveler.fits(word, @printed)),
    crossed_off: words.filter(word => word.size == traveler.length and crosses.has(who, word)),
  }
}

// A traveler's count and Peek go by their own crosses, as those are now. So a cross for anyone else
// changes nothing for them, and nor does one that has been taken back.
pub proof fn only_their_own_crosses_count(scene: Scene, who: Int, one: Crosses, other: Crosses) {
  require 0 <= who < scene.travelers.size
  require every word: Text { one.has(who, word) == other.has(who, word) }
  claim scene.words_left(who, one) == scene.words_left(who, other)
  claim scene.choices(who, one) == scene.choices(who, other)
}

pub proof fn with_no_crosses_every_fitting_word_counts(scene: Scene, who: Int, crosses: Crosses) {
  require 0 <= who < scene.travelers.size
  require every word: Text { not crosses.has(who, word) }
  claim scene.words_left(who, crosses) == scene.travelers[who].fitting_words(scene.letters)
}
