import ./belt { parse_belt, spell }
import ./travelers { Traveler }

const birdwatcher = Traveler { start: 9, interval: 3, length: 4, subject: :bird }

test "a traveler notices every third suitcase, and stops when the word is long enough" {
  belt = parse_belt("ABCDEFGHIJKLM")
  so_far = [0, 2, 3, 8, 9, 26].map(steps => spell(noticed(birdwatcher, belt, steps)))
  expect so_far == ["J", "J", "JM", "JMC", "JMCF", "JMCF"]
}

expect steps_in_run([birdwatcher]) == 13
expect steps_in_run([birdwatcher, Traveler { ..birdwatcher, length: 6 }]) == 26
