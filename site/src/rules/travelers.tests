import ./belt { blank_belt, parse_belt, spell }

const birdwatcher = Traveler { start: 9, interval: 3, length: 4, subject: :bird }

expect birdwatcher.route() == [9, 12, 2, 5]
expect Traveler { ..birdwatcher, interval: 2 }.route() == [9, 11, 0, 2]
expect Traveler { ..birdwatcher, interval: 4, length: 7 }.route() == [9, 0, 4, 8, 12, 3, 7]

expect spell(birdwatcher.reading(parse_belt("ABCDEFGHIJKLM"))) == "JMCF"
expect spell(birdwatcher.write("SWAN", parse_belt("XXX"))) == "XXA..N...S..W"
expect birdwatcher.fitting_words(parse_belt(".........D...")) == ["DODO", "DOVE", "DUCK"]

test "a traveler waits while a word fits, whatever is on the other suitcases" {
  expect birdwatcher.mood(blank_belt) == :waiting
  expect birdwatcher.mood(parse_belt("QQ.QQNQQQSQQW")) == :waiting
}

test "a traveler is satisfied by any word on their list, even a rare one" {
  expect birdwatcher.mood(birdwatcher.write(each("SWAN", "SKUA"), blank_belt)) == :satisfied
}

test "a traveler is stuck as soon as nothing fits, before the word is finished" {
  expect birdwatcher.mood(parse_belt(".........X...")) == :stuck
}

test "another subject's word, a backward word and the start of a longer one are no good" {
  expect birdwatcher.mood(birdwatcher.write(each("LION", "NAWS", "EAGL"), blank_belt)) == :stuck
}
