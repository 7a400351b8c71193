import random
import test_tabs { css }
import ./helpers { open_muted, shown_belt, shown_readings, verdicts }
import ./rules/subjects { Subject }

with test_tabs

const some_keys: List<Text> = [
  "a", "i", "l", "k", "backspace", "backspace", "down", "right", "ctrl+z",
]

// The third flight's travelers, with their suitcases counted out by hand.
const routes: List<(Subject, List<Int>)> = [
  (:plant, [2, 4, 6, 8, 10, 12]),
  (:tool, [3, 5, 7, 9]),
  (:color, [8, 11, 1, 4, 7]),
  (:animal, [9, 13, 4, 8, 12]),
]

test "whatever is typed, the board agrees with the suitcases and the word lists" {
  set_time_limit(120s)
  var rng = random.new(each(1..=3))
  tab = open_muted("/?night=1&flight=3")
  for _ in 0..60 {
    tab.press(some_keys[rng.below(some_keys.size)])
    (belt, readings, shown_verdicts) = (shown_belt(tab), shown_readings(tab), verdicts(tab))
    for who, (subject, suitcases) in routes {
      reading = suitcases.map(number => "{Char(belt[number - 1])}").join("")
      expect readings[who] == reading and shown_verdicts[who] == verdict_on(reading, subject)
    }
  }
}

fn verdict_on(reading: Str, subject: Subject) -> Text {
  match subject.words().count(word => matches(word, reading)) {
    0 => "stuck"
    1 => if reading.has('.') { "1 word fits" } else { "ready" }
    several => "{several} words fit"
  }
}

fn matches(word: Str, reading: Str) -> Bool {
  if word.size != reading.size { return false }
  for i in 0..word.size {
    if reading[i] != '.' and reading[i] != word[i] { return false }
  }

  true
}

test "clicking about at random never breaks the page" {
  set_time_limit(120s)
  tab = open_muted(each("/", "/?night=1&flight=6"))
  tab.set_frame_rate(10)
  tab.run_random_steps(60)
  expect tab.count(css(".suitcase")) == 13
}
