expect place_after(11, 4) == 2
expect letter_of("q") == some('Q') and letter_of("Q") == some('Q')
expect letter_of(each("", "7", " ", "é", "Enter", "[", "@")) is none
expect spell(parse_belt("C.A?t")) == "C.A.........."
expect spell(parse_belt("ABCDEFGHIJKLMNOP")) == "ABCDEFGHIJKLM"

test "a belt reads back as it was written" (belt: Belt) { expect parse_belt(spell(belt)) == belt }
