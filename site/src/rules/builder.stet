// Builds a puzzle. It letters a whole belt first, a word at a time, and then hides most of it.
import random { Rng }
import ./belt { Belt, Letter, Place, all_places, blank_belt, place_count }
import ./puzzle { Puzzle }
import ./solver
import ./subjects { Subject }
import ./travelers { Interval, Traveler }

// `patience` is the most words that the solver may have to try.
pub data Recipe { travelers: Size, printed: Size, short_words: Size, patience: Int }

// A belt that's partly lettered, and the travelers whose words are on it so far.
type Attempt { travelers: List<Traveler> = [], entries: List<Entry> = [], belt: Belt = blank_belt }
type Entry { subject: Subject, word: Text }

// A word's length, a position in it, and the letter there. With no letter, any word of that length.
type Clue = (Int, Int, Letter?)

const intervals: [Interval; 3] = [2, 3, 4]
const printings_per_belt = 12
const entries_by_clue = index_familiar_words()

// Most attempts come to a dead end, and starting again is quicker than backing out of one.
pub fn build(recipe: Recipe, edit rng: Rng) -> Puzzle {
  claim result.has_one_solution()

  loop {
    attempt = letter_belt(recipe, edit rng) else continue
    printed = choose_printed(attempt, recipe, edit rng) else continue
    spec unsorted = attempt.travelers
    clockwise = attempt.travelers.sorted_by(traveler => traveler.start)
    built =
      Puzzle.of_originals(clockwise, attempt.belt, printed) else panic("the belt doesn't work")
    proof the_words_settle_the_belt(built, unsorted)
    return built
  }
}

fn letter_belt(recipe: Recipe, edit rng: Rng) -> Attempt? {
  var attempt = Attempt {}
  first_interval = rng.below(intervals.size)
  for turn in 0..recipe.travelers {
    interval = intervals[(first_interval + turn) % intervals.size]
    if not attempt.add_traveler(interval, recipe, edit rng) { return none }
  }

  attempt
}

// Returns false if no familiar word can be added at this interval.
fn Attempt.add_traveler(edit self, interval: Interval, recipe: Recipe, edit rng: Rng) -> Bool {
  var openings = @openings(interval, recipe)
  rng.shuffle(edit openings)
  for opening in openings {
    if not @has_room_for(opening.route(), recipe) { continue }
    entry = rng.choice(@entries_for(opening)) else continue
    @belt = opening.write(entry.word, @belt)
    @travelers.push(Traveler { ..opening, subject: entry.subject })
    @entries.push(entry)
    return true
  }

  false
}

// The routes that start where nobody stands yet. Their subject is a stand-in until a word is
// chosen.
fn Attempt.openings(self, interval: Interval, recipe: Recipe) -> List<Traveler> {
  shortest = if @travelers.count(other => other.length == 3) < recipe.short_words { 3 } else { 4 }
  var found = List<Traveler>()
  for start in 0..place_count {
    if @travelers.any(other => other.start == start) { continue }
    for length in shortest..=7 {
      found.push(Traveler { start, interval, length, subject: :animal })
    }
  }

  found
}

// The familiar words that fit a route, leaving out any word or subject that's already in use.
fn Attempt.entries_for(self, opening: Traveler) -> List<Entry> {
  reading = opening.reading(@belt)
  position = reading.find_where(slot => slot is not none) else 0
  likely = entries_by_clue.get((opening.length, position, reading[position])) else return []
  likely.filter(entry => {
    opening.fits(entry.word, @belt)
      and @entries.all(used => used.subject != entry.subject and used.word != entry.word)
  })
}

// A route has to cross the words so far, fill its share of the blanks, and leave a blank for each
// traveler who's still to come. So the last one fills the belt.
fn Attempt.has_room_for(self, route: [Place], recipe: Recipe) -> Bool {
  to_come = recipe.travelers - @travelers.size - 1
  blanks = @belt.count(slot => slot is none)
  filled = route.count(place => @belt[place] is none)
  crossings = route.size - filled
  crossings >= min(@travelers.size, 2)
    and blanks.ceil_div(to_come + 1) <= filled <= blanks - to_come
}

// Picks letters to print that leave just one solution, and give nobody their whole word.
fn choose_printed(attempt: Attempt, recipe: Recipe, edit rng: Rng) -> Belt? {
  claim if result is some(chosen) { solver.has_no_second_solution(attempt.travelers, chosen) }

  for _ in 0..printings_per_belt {
    var printed = blank_belt
    for place in rng.sample(all_places, recipe.printed) { printed[place] = attempt.belt[place] }
    if attempt.travelers.any(traveler => traveler.has_an_original(printed)) { continue }
    if solver.has_one_solution(attempt.travelers, printed, recipe.patience) { return printed }
  }

  none
}

// A belt for seven takes thousands of attempts, which is too many to scan every word for each
// route.
fn index_familiar_words() -> Map<Clue, List<Entry>> {
  var index = Map<Clue, List<Entry>>()
  for subject in Subject.all {
    for word in subject.familiar_words() {
      entry = Entry { subject, word }
      index.get_or_insert((word.size, 0, none), []).push(entry)
      for position, letter in word.bytes {
        index.get_or_insert((word.size, position, Letter.of(letter)), []).push(entry)
      }
    }
  }

  index
}

// Every suitcase has a reader, so two belts that read alike are the same belt.
proof fn the_words_settle_the_belt(built: Puzzle, people: [Traveler]) {
  require is_permutation(people, built.travelers)
  require solver.solves_by_originals(built.solution, built.travelers, built.printed)
  require solver.has_no_second_solution(people, built.printed)
  claim built.has_one_solution()

  prove solver.solves_by_originals(built.solution, people, built.printed)
  prove every finished: Belt {
    if solver.solves_by_originals(finished, built.travelers, built.printed) {
      finished == built.solution
    }
  }
}
