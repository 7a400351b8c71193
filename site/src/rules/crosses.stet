// The words that the player has crossed off in Peek. They're scratch work, so a Game has none, and
// they have no say in who is stuck or who reads a word.

// Each word goes with the index of the traveler that it's crossed off for.
pub type Crosses { words: Set<(Int, Text)> }

pub fn Crosses.new() -> Crosses {
  claim every who: Int, word: Text { not result.has(who, word) }

  Crosses { words: Set() }
}

pub fn Crosses.has(self, who: Int, word: Str) -> Bool { @words.has((who, word)) }

pub fn Crosses.cross_off(edit self, who: Int, word: Str) {
  claim every anyone: Int, other: Text {
    @has(anyone, other) == (old @has(anyone, other) or (anyone == who and other == word))
  }

  @words.add((who, word))
}

pub fn Crosses.bring_back(edit self, who: Int, word: Str) {
  claim every anyone: Int, other: Text {
    @has(anyone, other) == (old @has(anyone, other) and not (anyone == who and other == word))
  }

  @words.swap_remove((who, word))
}
