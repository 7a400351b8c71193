// A puzzle that's being played.
import ./belt { Belt, Place, all_places, is_part_of, place_after, place_count }
import ./crosses { Crosses }
import ./puzzle { Puzzle }
import ./running
import ./scene { Scene }
import ./travelers { Mood, reads_a_word }

// `printed` has the letters that can't be changed, which are the puzzle's own and any hints.
// `is_home` has an entry for each of the puzzle's travelers.
pub type Game {
  pub readonly puzzle: Puzzle,
  pub readonly letters: Belt,
  pub readonly printed: Belt,
  pub readonly is_home: List<Bool>,
}
  // A printed letter is right, and stays on its suitcase.
  claim every place in 0..place_count {
    @printed[place] is none
      or (@printed[place] == @puzzle.solution[place] and @letters[place] == @printed[place])
  }
  claim every place in 0..place_count {
    if @puzzle.printed[place] is not none { @printed[place] is not none }
  }
  claim @is_home.size == @puzzle.travelers.size
  // Nobody is at home unless the belt, as it is now, reads a word to them.
  claim every who in 0..@is_home.size {
    if @is_home[who] { reads_a_word(@puzzle.travelers[who], @letters) }
  }
  // No move swaps the puzzle or takes back a printed letter, and only a hint prints one.
  claim every method {
    @puzzle == old @puzzle and is_part_of(old @printed, @printed)
  }
  claim every method except [print_hint] { @printed == old @printed }
  // Only a run sends anyone home, or a save that remembers one.
  claim every method except [send_home, send_home_among] {
    every who in 0..@is_home.size {
      if @is_home[who] { old @is_home[who] }
    }
  }

pub fn Game.new(take puzzle: Puzzle) -> Game {
  claim result.puzzle == puzzle
  claim result.letters == puzzle.printed and result.printed == puzzle.printed
  claim not result.is_home.has(true) and not result.is_won()

  is_home = List.filled(puzzle.travelers.size, false)
  Game { letters: puzzle.printed, printed: puzzle.printed, is_home, puzzle }
}

pub fn Game.scene(self) -> Scene {
  claim result.travelers == @puzzle.travelers
  claim result.letters == @letters and result.printed == @printed

  Scene(@puzzle.travelers, @letters, @printed)
}

pub fn Game.mood(self, who: Int) -> Mood { @puzzle.travelers[who].mood(@letters) }

// Whether every reading works, so that running the belt would send everyone home.
pub fn Game.is_ready(self) -> Bool {
  claim result == every traveler in @puzzle.travelers { reads_a_word(traveler, @letters) }

  @puzzle.travelers.all(traveler => traveler.mood(@letters) == :satisfied)
}

pub fn Game.is_won(self) -> Bool {
  claim result == every who in 0..@puzzle.travelers.size { @is_home[who] }

  // Pleasing the travelers one at a time isn't enough. Their words have to be there all at once.
  claim if result {
    every traveler in @puzzle.travelers { reads_a_word(traveler, @letters) }
  }

  @is_home.all(is_home => is_home)
}

pub fn Game.gone_home(self) -> List<Int> {
  claim every who: Int {
    result.has(who) == (0 <= who < @is_home.size and @is_home[who])
  }

  @puzzle.everyone().filter(who => @is_home[who])
}

pub fn Game.hints(self) -> List<Place> {
  claim every place in 0..place_count {
    result.has(place) == (@printed[place] is not none and @puzzle.printed[place] is none)
  }

  all_places.filter(place => @printed[place] != @puzzle.printed[place])
}

// Puts these letters on the suitcases that aren't printed. Anyone whose word that spoils comes
// back.
pub fn Game.reletter(edit self, wanted: Belt) {
  claim every place in 0..place_count {
    if @printed[place] is none { @letters[place] == wanted[place] }
  }

  claim every who in 0..@is_home.size {
    @is_home[who] == (old @is_home[who] and reads_a_word(@puzzle.travelers[who], @letters))
  }

  letters = overlay(@printed, wanted)
  @is_home = List.filled_by(@is_home.size, who => {
    @is_home[who] and @puzzle.travelers[who].mood(letters) == :satisfied
  })

  @letters = letters
}

// The suitcase that a traveler notices at this step of a run. Those at home sit the run out.
pub fn Game.watched_by(self, who: Int, step: Size) -> Place? {
  spec reader = @puzzle.travelers[who]
  claim if @is_home[who] { result is none }
  claim every i in 0..reader.length {
    if not @is_home[who] and step == i * reader.interval { result == reader.place(i) }
  }

  traveler = @puzzle.travelers[who]
  if @is_home[who] or not running.notices(traveler, step) { return none }
  place_after(traveler.start, step)
}

// This is what comes of running the belt.
pub fn Game.send_home(edit self) {
  claim every who in 0..@is_home.size {
    @is_home[who] == reads_a_word(@puzzle.travelers[who], @letters)
  }

  claim @letters == old @letters
  claim @is_won() == old @is_ready()

  @is_home = @puzzle.travelers.map(traveler => traveler.mood(@letters) == :satisfied)
}

// This restores what came of an earlier run, for a game that was saved.
pub fn Game.send_home_among(edit self, group: [Int]) {
  claim every who in 0..@is_home.size {
    @is_home[who] == (group.has(who) and reads_a_word(@puzzle.travelers[who], @letters))
  }

  claim @letters == old @letters

  @is_home = List.filled_by(@is_home.size, who => group.has(who) and @mood(who) == :satisfied)
}

// The first of these places whose letter is missing or wrong, or else any such place.
pub fn Game.place_to_hint(self, preferred: [Place]) -> Place? {
  // A hint is never wasted on a letter that's right, or refused while one isn't.
  claim match result {
    some(place) => @letters[place] != @puzzle.solution[place] and @printed[place] is none
    none => @letters == @puzzle.solution
  }

  prove every place in 0..place_count { (preferred + all_places)[preferred.size + place] == place }
  (preferred + all_places).first_where(place => @letters[place] != @puzzle.solution[place])
}

pub fn Game.print_hint(edit self, place: Place) {
  claim @printed[place] == @puzzle.solution[place]
  claim every other in 0..place_count {
    if other != place {
      @printed[other] == old @printed[other] and @letters[other] == old @letters[other]
    }
  }

  // Correcting a letter may spoil someone's word, and then they come back.
  claim every who in 0..@is_home.size {
    @is_home[who] == (old @is_home[who] and reads_a_word(@puzzle.travelers[who], @letters))
  }

  var wanted = copy @letters
  wanted[place] = @puzzle.solution[place]
  @reletter(wanted)
  @printed[place] = wanted[place]
}

fn overlay(top: Belt, beneath: Belt) -> Belt {
  claim every place in 0..place_count {
    result[place] == if top[place] is none { beneath[place] } else { top[place] }
  }

  var shown = beneath
  for place in 0..place_count {
    if top[place] is not none { shown[place] = top[place] }
  }

  shown
}

// Peek never tells the player that the right word is ruled out.
pub proof fn the_answer_is_never_ruled_out(game: Game, who: Int, crosses: Crosses) {
  require 0 <= who < game.puzzle.travelers.size
  claim every word in game.scene().choices(who, crosses).ruled_out {
    not game.puzzle.travelers[who].fits(word, game.puzzle.solution)
  }
}

// No mistake and no hint can leave a game that's impossible to finish.
pub proof fn can_always_be_won(game: Game) { claim finished(game).is_won() }

spec fn finished(game: Game) -> Game {
  var played = game
  played.reletter(game.puzzle.solution)
  played.send_home()
  played
}
