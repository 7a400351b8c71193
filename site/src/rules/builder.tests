import random

test "a puzzle follows its recipe, and is a fair one" (seed: u32) {
  recipe = Recipe { travelers: 5, printed: 4, short_words: 1, patience: 20 }
  var rng = random.new(seed)
  built = build(recipe, edit rng)
  people = built.travelers

  expect people.size == 5 and built.printed.count(slot => slot is not none) == 4
  expect people.count(traveler => traveler.length == 3) <= 1
  expect Set.of(people.map(traveler => traveler.start)).size == 5
  expect Set.of(people.map(traveler => traveler.subject)).size == 5
  expect Set.of(people.map(traveler => traveler.interval)).size == 3
  expect people.all(traveler => traveler.mood(built.printed) == :waiting)
  expect solver.has_one_solution(people, built.printed, 20)
  for traveler in people {
    expect traveler.subject.familiar_words().any(word => traveler.fits(word, built.solution))
  }
}
