import codec
import sha256
import ./belt { spell }
import ./solver

// A line for each night, as `fingerprints_of` writes it.
const published: Str = embed "fingerprints.txt"

expect first_flight.next() == Flight { night: 1, number: 2 }
expect Flight { night: 1, number: 6 }.next() == Flight { night: 2, number: 1 }
expect Flight { night: 365, number: 6 }.next() == first_flight

// The builder keeps trying until it succeeds, so this is what shows that no flight hangs the page.
test "every flight of the year can be built, and has just one solution" {
  set_time_limit(5m)
  number = each(1..=flights_a_night)
  for night in 1..=night_count {
    built = Flight { night, number }.puzzle()
    expect built.travelers.size == [3, 4, 4, 5, 6, 7][number - 1]
    expect solver.has_one_solution(built.travelers, built.printed, 30)
    expect solver.every_solution(built.travelers, built.printed) == [built.solution]
  }
}

// Saved games and shared links name a flight by its number alone. So if this fails, a change to the
// builder or a word list has put another puzzle under them. README.md says what to do then.
test "every flight of the year stays the same" {
  set_time_limit(5m)
  lines = published.lines()
  var changed = List<Text>()
  for night in 1..=night_count {
    now = fingerprints_of(night)
    if now != lines[night - 1] { changed.push("night {lines[night - 1]} is now {now}") }
  }

  expect changed == []
}

// A fingerprint can't be read, so here's one night in full.
test "the first night's puzzles stay the same" {
  expect flights_of(1).map(answers) == [
    "..B...RMYEE.. BREEZE YEMEN HELMET",
    "PP.......PAT. POPPY JAPAN WASP TUNA",
    "L.P...C...... DAHLIA PICK LILAC KOALA",
    "...S.......AU LOTUS TOGO POTATO OWL STOUT",
    "..AR......H.. WARM ARM CLAM HARP LARCH CAR",
    ".......EA.... WREN RED RAY BEER VAN NERVE DEER",
  ]
}

fn answers(flight: Flight) -> Text {
  built = flight.puzzle()
  words = built.travelers.map(traveler => spell(traveler.reading(built.solution)))
  "{spell(built.printed)} {words.join(" ")}"
}

fn fingerprints_of(night: Night) -> Text {
  "{night} {flights_of(night).map(flight => fingerprint(flight.puzzle())).join(" ")}"
}

// The travelers' order counts too, since a save knows them by their index.
fn fingerprint(built: Puzzle) -> Text {
  var whole = "{spell(built.printed)} {spell(built.solution)}"
  for traveler in built.travelers {
    whole.add(" {traveler.subject.name} {traveler.start} {traveler.interval} {traveler.length}")
  }

  codec.hex(sha256.sha256(whole)[..3])
}
