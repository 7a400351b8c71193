// The travelers and the letters that are in sight, whether a flight is being played or made.
import ./belt { Belt, Place, is_part_of }
import ./travelers { Mood, Traveler }

pub type Scene {
  pub readonly travelers: List<Traveler>,
  pub readonly letters: Belt,
  pub readonly printed: Belt,
}
  claim is_part_of(@printed, @letters)

pub fn Scene.new(take travelers: List<Traveler>, letters: Belt, printed: Belt) -> Scene {
  proved require is_part_of(printed, letters)

  Scene { travelers, letters, printed }
}

pub fn Scene.mood(self, who: Int) -> Mood { @travelers[who].mood(@letters) }

pub fn Scene.everyone(self) -> List<Int> { List.filled_by(@travelers.size, who => who) }

pub fn Scene.readers_of(self, place: Place) -> List<Int> {
  @everyone().filter(who => @travelers[who].route().has(place))
}

// A subject's words of the right length. `clashing` ones fit the printed letters, but not the
// player's.
pub data Choices { fitting: List<Text>, clashing: List<Text>, ruled_out: List<Text> }

pub fn Scene.choices(self, who: Int) -> Choices {
  spec reader = @travelers[who]
  spec listed = reader.subject.words()
  claim result.fitting == listed.filter(word => reader.fits(word, @letters))
  claim every word: Text {
    result.clashing.has(word)
      == (listed.has(word) and reader.fits(word, @printed) and not reader.fits(word, @letters))
  }

  claim every word: Text {
    result.ruled_out.has(word)
      == (listed.has(word) and word.size == reader.length and not reader.fits(word, @printed))
  }

  // No word is lost between the groups, or is in two of them.
  claim every word in listed {
    Int(result.fitting.has(word)) + Int(result.clashing.has(word)) + Int(result.ruled_out.has(word))
      == Int(word.size == reader.length)
  }

  traveler = @travelers[who]
  words = traveler.subject.words().filter(word => word.size == traveler.length)
  Choices {
    fitting: traveler.fitting_words(@letters),
    clashing: traveler.fitting_words(@printed).filter(word => not traveler.fits(word, @letters)),
    ruled_out: words.filter(word => not traveler.fits(word, @printed)),
  }
}
