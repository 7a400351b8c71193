import ./belt { spell }
import ./solver

expect first_flight.next() == Flight { night: 1, number: 2 }
expect Flight { night: 1, number: 6 }.next() == Flight { night: 2, number: 1 }
expect Flight { night: 365, number: 6 }.next() == first_flight

// The builder keeps trying until it succeeds, so this is what shows that no flight hangs the page.
test "every flight of the year can be built, and has just one solution" {
  set_time_limit(5m)
  number = each(1..=flights_a_night)
  for night in 1..=night_count {
    built = Flight { night, number }.puzzle()
    expect built.travelers.size == [3, 4, 4, 5, 6, 7][number - 1]
    expect solver.has_one_solution(built.travelers, built.printed, 30)
  }
}

// Saved games and shared links depend on these. Changing the builder or a word list can change
// them.
test "the first night's puzzles stay the same" {
  expect flights_of(1).map(answers) == [
    "..B...RMYEE.. BREEZE YEMEN HELMET",
    "PP.......PAT. POPPY JAPAN WASP TUNA",
    "L.P...C...... DAHLIA PICK LILAC KOALA",
    "...S.......AU LOTUS TOGO POTATO OWL STOUT",
    "..AR......H.. WARM ARM CLAM HARP LARCH CAR",
    ".......EA.... WREN RED RAY BEER VAN NERVE DEER",
  ]
}

fn answers(flight: Flight) -> Text {
  built = flight.puzzle()
  words = built.travelers.map(traveler => spell(traveler.reading(built.solution)))
  "{spell(built.printed)} {words.join(" ")}"
}
