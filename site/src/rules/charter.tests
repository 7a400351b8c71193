import ./belt { spell }
import ./draft { animal, bird, draft_of, panda_draft, plant, weather }
import ./flights { Flight }

// This was worked out from README.md. Links have been sent, so it must go on opening.
pub const panda_code: Str = "0466151108081920087416031207013701083510093500112315"

test "a link has the form that the README gives" {
  expect code_of(panda_draft([1, 9])) == panda_code
  expect Subject.all[..16].map(subject => "{subject.name}").join(" ")
    == "animal bird body_part clothing color country drink game instrument job plant produce"
      + " sea_creature tool vehicle weather"
}

test "any flight comes back from its link" (flight: Flight) {
  built = flight.puzzle()
  draft = Draft.of(built.travelers, built.solution, built.printed) else panic("it was refused")
  expect open_charter(code_of(draft))?.puzzle == built
}

test "a link that's cut short anywhere, or runs on, is damaged" {
  for size in 0..panda_code.size { expect open_charter(panda_code[..size]) is none }
  for extra in ["0", "00", " ", "122300"] { expect open_charter(panda_code + extra) is none }
}

test "a link is damaged if it fails any of the first four checks, but not the fifth" {
  expect open_charter(code_of(panda_draft([]))) is not none
  for failing in [
    draft_of([bird, plant], "PNIEDNNAPGSAU"),
    draft_of([bird, plant, weather], "PNIEDNNAPGSAU"),
    draft_of([bird, plant, animal, weather], "PNIEXNNAPGSAU"),
    panda_draft([2, 11, 13]),
  ] {
    expect open_charter(code_of(failing)) is none
  }
}

test "a link is damaged if its travelers share a mark, are out of order or are too many" {
  (belt, travelers) = (panda_code[2..28], panda_code[28..])
  expect open_charter("04{belt}{travelers}") is not none
  expect open_charter("05{belt}{travelers}{travelers[18..]}") is none
  expect open_charter("04{belt}{travelers[6..]}{travelers[..6]}") is none
  for count in 7..=8 {
    crowd = List.filled_by(count, who => "0{who + 1}2300").join("")
    expect (draft_in("0{count}{belt}{crowd}") is none) == (count == 8)
  }
}

// A charter's game is saved under its code, so a second code for it would have a second game.
test "a link with any character changed is damaged, or is the link of the flight that it opens" {
  for at in 0..panda_code.size {
    for character in "0123456789a-é".chars {
      altered = "{panda_code[..at]}{character}{panda_code[at + 1..]}"
      opened = open_charter(altered)?.puzzle else continue
      expect spell(opened.solution) == "PNIEDNNAPGSAU"
      expect Draft.of(opened.travelers, opened.solution, opened.printed).map(code_of) == altered
    }
  }
}
