import ./belt { parse_belt, spell }

// They read PENGUIN, ASPEN, PANDA and SUN.
pub const bird = Traveler { start: 0, interval: 3, length: 7, subject: :bird }
pub const plant = Traveler { start: 7, interval: 3, length: 5, subject: :plant }
pub const animal = Traveler { start: 8, interval: 3, length: 5, subject: :animal }
pub const weather = Traveler { start: 10, interval: 2, length: 3, subject: :weather }

// The suitcases to print are numbered as on the page.
pub fn draft_of(travelers: [Traveler], letters: Str, printed: [Int] = []) -> Draft {
  var draft = Draft()
  for traveler in travelers { expect draft.add(traveler) }
  draft.reletter(parse_belt(letters))
  for suitcase in printed { draft.toggle_printed(suitcase - 1) }
  draft
}

pub fn panda_draft(printed: [Int]) -> Draft {
  draft_of([bird, plant, weather, animal], "PNIEDNNAPGSAU", printed: printed)
}

test "travelers are kept in the order of their marks" {
  expect panda_draft([]).travelers == [bird, plant, animal, weather]
  expect panda_draft([]) == draft_of([animal, weather, plant, bird], "PNIEDNNAPGSAU")
}

test "nobody can be added or moved to another's mark" {
  var draft = panda_draft([1])
  intruder = Traveler { ..bird, start: plant.start }
  expect not draft.add(intruder)
  expect not draft.change(0, intruder)
  expect draft == panda_draft([1])
}

test "there's no room for an eighth, but one of seven can be changed" {
  var draft = Draft()
  for start in 0..8 { expect draft.add(Traveler { ..bird, start }) == (start < 7) }
  expect draft.change(0, weather)
  expect draft.travelers.map(traveler => traveler.start) == [1, 2, 3, 4, 5, 6, 10]
}

test "a traveler leaves their letters behind" {
  var draft = panda_draft([9])
  draft.remove(2)
  expect spell(draft.letters) == "PNIEDNNAPGSAU" and spell(draft.printed) == "........P...."
  expect draft.unread() == [4, 8, 11]
}

test "a printed letter can be changed, and erasing it unmarks it" {
  var draft = draft_of([], "AB", printed: [1, 2, 3])
  draft.reletter(parse_belt("X.C"))
  draft.reletter(parse_belt("XBC"))
  expect spell(draft.printed) == "X............"
}
