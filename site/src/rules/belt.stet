// The belt is a loop of thirteen places. Each has a suitcase, which has a letter or is blank.

pub const place_count = 13

// Places count clockwise. The page numbers them from 1, but here they start at 0.
pub type Place = Int where 0 <= it < place_count
pub type Letter = u8 where 'A' <= it <= 'Z'
pub type Belt = [Letter?; place_count]

pub const all_places: List<Place> = List.filled_by(place_count, place => place)
pub const blank_belt: Belt = [none; place_count]

// Returns the place that's this many steps clockwise from another.
pub fn place_after(from: Place, steps: Size) -> Place { (from + steps) % place_count }

// Returns the capital letter that a key types, if it types one.
pub fn letter_of(key: Str) -> Letter? {
  if key.size == 1 { Letter.of(key.upper_ascii()[0]) } else { none }
}

// Writes letters as text, with a dot for each blank.
pub fn spell(letters: [Letter?]) -> Text {
  claim result.size == letters.size
  claim every i, slot in letters { result[i] == (slot else '.') }

  letters.map(slot => if slot is some(letter) { "{Char(letter)}" } else { "." }).join("")
}

// Reads what `spell` wrote. Anything that's missing or isn't a capital letter is a blank.
pub fn parse_belt(text: Str) -> Belt {
  claim every place in 0..place_count {
    result[place] == if place < text.size { Letter.of(text[place]) } else { none }
  }

  var belt = blank_belt
  for place in 0..min(text.size, place_count) { belt[place] = Letter.of(text[place]) }
  belt
}

pub proof fn a_belt_reads_back(belt: Belt) { claim parse_belt(spell(belt)) == belt }

// Whether `whole` can be reached from `part` just by filling in blanks.
pub spec fn is_part_of(part: Belt, whole: Belt) -> Bool {
  every place in 0..place_count { part[place] is none or part[place] == whole[place] }
}
