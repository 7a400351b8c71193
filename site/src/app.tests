import random
import test_tabs { BrowserTab, css }
import ./helpers { open_muted, run_through, shown_belt, shown_readings, verdicts }
import ./rules/subjects { Subject }

with test_tabs

const some_keys: List<Text> = [
  "a", "i", "l", "k", "backspace", "backspace", "down", "right", "ctrl+z",
]

// The third flight's travelers, with their suitcases counted out by hand.
const routes: List<(Subject, List<Int>)> = [
  (:plant, [2, 4, 6, 8, 10, 12]),
  (:tool, [3, 5, 7, 9]),
  (:color, [8, 11, 1, 4, 7]),
  (:animal, [9, 13, 4, 8, 12]),
]

// They read DAHLIA, PICK, LILAC and KOALA.
const answer: Str = "LDPAIHCLKIIAO"
const opening: Str = "L.P...C......"

// What the page should show, worked out without the rules' code. A blank is a dot.
type Model { letters: List<u8>, printed: List<u8>, is_home: List<Bool> }
type Move = right_letter | wrong_letter | hint | clear | run | reload | change_tabs

const some_moves: List<Move> = [
  :right_letter, :right_letter, :right_letter, :right_letter, :right_letter, :right_letter,
  :wrong_letter, :wrong_letter, :hint, :hint, :clear, :run, :run, :run, :reload, :change_tabs,
]

test "whatever is typed, the board agrees with the suitcases and the word lists" {
  set_time_limit(120s)
  var rng = random.new(each(1..=3))
  tab = open_muted("/?night=1&flight=3")
  for _ in 0..60 {
    tab.press(some_keys[rng.below(some_keys.size)])
    (belt, readings, shown_verdicts) = (shown_belt(tab), shown_readings(tab), verdicts(tab))
    for who, (subject, suitcases) in routes {
      reading = suitcases.map(number => "{Char(belt[number - 1])}").join("")
      expect readings[who] == reading and shown_verdicts[who] == verdict_on(reading, subject)
    }
  }
}

test "a flight that's played at random in two tabs agrees with a plain model, until it's cleared" {
  set_time_limit(120s)
  var rng = random.new(each(1..=4))
  var tabs = [open_muted("/?night=1&flight=3"), open_muted("/?night=1&flight=3")]
  var model = Model {
    letters: opening.bytes,
    printed: opening.bytes,
    is_home: List.filled(4, false),
  }

  while model.is_home.has(false) {
    match some_moves[rng.below(some_moves.size)] {
      :right_letter => if rng.choice(model.wrong_places()) is some(place) {
        model.type_letter(tabs[0], place, answer[place])
      }
      :wrong_letter => model.type_letter(tabs[0], rng.below(13), 'E')
      :hint => model.take_hint(tabs[0])
      :clear => if model.letters != model.printed {
        tabs[0].click("Clear the belt")
        model.letters = model.printed
      }
      :run => {
        run_through(tabs[0])
        model.is_home.fill(true)
      }
      :reload => tabs[0].reload()
      :change_tabs => tabs.reverse()
    }

    for who in 0..routes.size {
      if model.verdict(who) != "ready" { model.is_home[who] = false }
    }

    for tab in tabs { model.expect_shown_in(tab) }
  }
}

test "words that are crossed off at random agree with a plain model, as two tabs change the belt" {
  set_time_limit(120s)
  var rng = random.new(each(1..=3))
  (tab, other) = (open_muted("/?night=1&flight=3"), open_muted("/?night=1&flight=3"))
  var model = Model {
    letters: opening.bytes,
    printed: opening.bytes,
    is_home: List.filled(4, false),
  }

  var crossed = List.filled(routes.size, List<Text>())
  tab.click(css("summary"))
  for _ in 0..40 {
    (who, place) = (rng.below(routes.size), rng.below(13))
    tab.click(css(".board .who-{who} .about"))
    groups = model.peek(who, crossed[who])
    match rng.below(10) {
      0..=3 => if rng.choice(groups[0] + groups[1]) is some(word) {
        tab.click("Cross off {word}")
        crossed[who].push(word)
      }
      4 | 5 => if rng.choice(groups[3]) is some(word) {
        tab.click("Bring back {word}")
        crossed[who].retain(one => one != word)
      }
      6 => model.type_letter(tab, place, 'E')
      7 | 8 => model.type_letter(other, place, answer[place])
      else => model.take_hint(tab)
    }

    model.expect_shown_in(other)
    expect shown_belt(tab) == model.letters.utf8_lossy()
    for anyone, words in crossed { model.expect_peek_in(tab, anyone, words) }
  }
}

// Peek's four groups, in order.
fn Model.peek(self, who: Int, crossed: [Text]) -> List<List<Text>> {
  (subject, suitcases) = routes[who]
  var groups = List.filled(4, List<Text>())
  for word in subject.words().sorted() {
    if word.size != suitcases.size { continue }
    group = if crossed.has(word) {
      3
    } else if matches(word, suitcases.map(number => @letters[number - 1]).utf8_lossy()) {
      0
    } else if matches(word, suitcases.map(number => @printed[number - 1]).utf8_lossy()) {
      1
    } else {
      2
    }

    groups[group].push(word)
  }

  groups
}

fn Model.expect_peek_in(self, tab: BrowserTab, who: Int, crossed: [Text]) {
  groups = @peek(who, crossed)
  tab.click(css(".board .who-{who} .about"))
  for at, words in [".fitting .word", ".clashing .word", ".ruled-out", ".crossed-off .word"] {
    expect tab.texts(css(words)).join(" ") == groups[at].join(" ")
  }

  expect verdicts(tab)[who] == match @verdict(who) {
    "stuck" | "ready" => @verdict(who)
    else => groups[0].size.with_noun("word fits", "words fit")
  }
}

fn Model.wrong_places(self) -> List<Int> {
  List.filled_by(13, place => place).filter(place => @letters[place] != answer[place])
}

fn Model.type_letter(edit self, tab: BrowserTab, place: Int, letter: u8) {
  if @printed[place] != '.' { return }
  tab.click("Suitcase {place + 1}")
  tab.press("{Char(letter)}".lower_ascii())
  @letters[place] = letter
}

// The page may pick any suitcase whose letter is missing or wrong.
fn Model.take_hint(edit self, tab: BrowserTab) {
  wrong = @wrong_places()
  expect tab.is_disabled("Hint") == wrong.is_empty()
  if wrong.is_empty() { return }
  tab.click("Hint")
  hinted = wrong.first_where(place => is_printed(tab, place)) else panic("no letter was corrected")
  @letters[hinted] = answer[hinted]
  @printed[hinted] = answer[hinted]
}

fn Model.verdict(self, who: Int) -> Text {
  (subject, suitcases) = routes[who]
  verdict_on(suitcases.map(number => @letters[number - 1]).utf8_lossy(), subject)
}

fn Model.expect_shown_in(self, tab: BrowserTab) {
  expect shown_belt(tab) == @letters.utf8_lossy()
  for place, letter in @printed { expect is_printed(tab, place) == (letter != '.') }
  shown_verdicts = verdicts(tab)
  for who, is_home in @is_home {
    expect shown_verdicts[who] == if is_home { "home" } else { @verdict(who) }
    expect tab.count(css(".figure.who-{who}.gone")) == Int(is_home)
    expect tab.count(css(".figure.who-{who}.stuck")) == Int(@verdict(who) == "stuck")
  }

  is_cleared = not @is_home.has(false)
  expect tab.is_visible("Next flight") == is_cleared
  expect tab.count(css(".flight.cleared")) == Int(is_cleared)
}

fn is_printed(tab: BrowserTab, place: Int) -> Bool {
  tab.count(css(".printed[aria-label='Suitcase {place + 1}']")) == 1
}

fn verdict_on(reading: Str, subject: Subject) -> Text {
  match subject.words().count(word => matches(word, reading)) {
    0 => "stuck"
    1 => if reading.has('.') { "1 word fits" } else { "ready" }
    several => "{several} words fit"
  }
}

fn matches(word: Str, reading: Str) -> Bool {
  if word.size != reading.size { return false }
  for i in 0..word.size {
    if reading[i] != '.' and reading[i] != word[i] { return false }
  }

  true
}

test "clicking about at random never breaks the page" {
  set_time_limit(120s)
  tab = open_muted(each("/", "/?night=1&flight=6"))
  tab.set_frame_rate(10)
  tab.run_random_steps(60)
  expect tab.count(css(".suitcase")) == 13
}
