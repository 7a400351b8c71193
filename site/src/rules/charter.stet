// A finished draft, and the code that carries it in a link. README.md gives the code's form.
import ./belt { Letter, Place, blank_belt, place_count }
import ./checks { basic_fault, passes_first_four }
import ./draft { Draft }
import ./puzzle { Puzzle }
import ./subjects { Subject }
import ./travelers { Interval, Traveler, WordLength }

part proofs/charter

const letter_count = 26
const printed_offset = 50
const numbers_a_traveler = 3

// A code is a row of these, each written as two digits.
type Number = Int where 0 <= it <= 99

pub data Charter { code: Text, puzzle: Puzzle }

// Returns none if the code is damaged.
pub fn open_charter(code: Str) -> Charter? {
  claim (result is not none) == (draft_in(code) is some(carried) and passes_first_four(carried))

  draft = try draft_in(code)
  if basic_fault(draft) is not none { return none }
  Charter { code, puzzle: try Puzzle.of_any_words(draft.travelers, draft.letters, draft.printed) }
}

pub fn code_of(draft: Draft) -> Text {
  require draft.letters.all(slot => slot is not none)
  claim result.bytes.all(digit => digit.is_digit())

  digits_of(numbers_of(draft))
}

// The count comes first, so that a code that's cut short is never that of a smaller flight.
fn numbers_of(draft: Draft) -> List<Number> {
  claim carries(result, draft, draft.travelers.size)

  var numbers: List<Number> = [draft.travelers.size]
  for place in 0..place_count {
    letter = draft.letters[place] else panic("a suitcase is blank")
    numbers.push(suitcase_number(place, letter, draft.printed[place] is not none))
  }

  for traveler in draft.travelers {
    numbers.push(traveler.start + 1)
    numbers.push(10 * traveler.interval + traveler.length)
    numbers.push(Int(traveler.subject))
  }

  numbers
}

fn draft_in(code: Str) -> Draft? { draft_from(try numbers_in(code)) }

fn draft_from(numbers: [Number]) -> Draft? {
  claim if result is not none { numbers.size > 0 and numbers.size == 14 + 3 * numbers[0] }
  claim every made: Draft {
    if carries(numbers, made, made.travelers.size) { result == some(made) }
  }

  count = try numbers.first()
  if numbers.size != 1 + place_count + numbers_a_traveler * count { return none }
  var letters = blank_belt, printed = blank_belt, travelers = List<Traveler>()
  for place in 0..place_count {
    letters[place] = try letter_from(place, numbers[1 + place])
    if numbers[1 + place] >= printed_offset { printed[place] = letters[place] }
  }

  for who in 0..count {
    invariant travelers.size == who
    invariant every made: Draft {
      if carries(numbers, made, made.travelers.size) {
        every done in 0..who { travelers[done] == made.travelers[done] }
      }
    }

    at = 1 + place_count + numbers_a_traveler * who
    travelers.push(try traveler_from(numbers[at], numbers[at + 1], numbers[at + 2]))
  }

  Draft.of(travelers, letters, printed)
}

// Each letter is moved along the alphabet by its suitcase's number, so it can't be read at a
// glance.
fn suitcase_number(place: Place, letter: Letter, is_printed: Bool) -> Number {
  claim letter_from(place, result) == some(letter) and (result >= printed_offset) == is_printed

  (Int(letter - 'A') + place + 1) % letter_count + if is_printed { printed_offset } else { 0 }
}

fn letter_from(place: Place, number: Number) -> Letter? {
  moved = number % printed_offset
  if moved >= letter_count { return none }
  Letter.of('A' + u8((moved - place - 1).floor_mod(letter_count)))
}

fn traveler_from(mark: Number, habit: Number, subject: Number) -> Traveler? {
  Traveler {
    start: try Place.of(mark - 1),
    interval: try Interval.of(habit / 10),
    length: try WordLength.of(habit % 10),
    subject: try Subject.all.get(subject),
  }
}

fn digits_of(numbers: [Number]) -> Text {
  claim result.size == 2 * numbers.size and result.bytes.all(digit => digit.is_digit())
  claim every i, number in numbers {
    10 * (Int(result[2 * i]) - '0') + (Int(result[2 * i + 1]) - '0') == number
  }

  var digits = ""
  for number in numbers {
    digits.push('0' + u8(number / 10))
    digits.push('0' + u8(number % 10))
  }

  digits
}

fn numbers_in(digits: Str) -> List<Number>? {
  if digits.size % 2 != 0 or not digits.bytes.all(digit => digit.is_digit()) { return none }
  List.filled_by(digits.size / 2, i => 10 * Int(digits[2 * i] - '0') + Int(digits[2 * i + 1] - '0'))
}

// A link that's made here opens exactly its maker's travelers, printed letters and belt.
pub proof fn a_link_opens_what_was_made(draft: Draft) {
  require passes_first_four(draft)
  claim open_charter(code_of(draft)) is some(opened)
    and opened.puzzle.travelers == draft.travelers
    and opened.puzzle.printed == draft.printed
    and opened.puzzle.solution == draft.letters

  digits_read_back(numbers_of(draft))
}

pub proof fn a_link_that_is_cut_short_is_damaged(code: Str, cut: Str) {
  require open_charter(code) is not none and code.starts_with(cut) and cut.size < code.size
  claim open_charter(cut) is none
}
