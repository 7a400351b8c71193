// Why a code reads back as the draft that it was written from.
part of charter

// Whether these are the numbers for the draft's belt, and for its first `count` travelers.
spec fn carries(numbers: [Number], draft: Draft, count: Int) -> Bool {
  0 <= count <= draft.travelers.size
    and numbers.size == 14 + 3 * count
    and numbers[0] == draft.travelers.size
    and (every place in 0..place_count {
      draft.letters[place] is not none
        and letter_from(place, numbers[1 + place]) == draft.letters[place]
        and (numbers[1 + place] >= printed_offset) == (draft.printed[place] is not none)
    })
    and (every who in 0..count {
      traveler_from(numbers[14 + 3 * who], numbers[15 + 3 * who], numbers[16 + 3 * who])
        == some(draft.travelers[who])
    })
}

proof fn digits_read_back(numbers: List<Number>) {
  claim numbers_in(digits_of(numbers)) == some(numbers)
}
