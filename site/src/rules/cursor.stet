// Where the next letter goes. As in a crossword, the cursor moves along one traveler's word.
import ./belt { Belt, Letter, Place, place_count }
import ./scene { Scene }
import ./travelers { Traveler, reads_a_word }

// `who` is an index into the scene's travelers, and `position` is an index into their word.
pub data Cursor { who: Int = 0, position: Int = 0 }

// The start of the first word that isn't finished, or else of the first word.
pub fn Cursor.at_first_unsatisfied(scene: Scene) -> Cursor {
  claim result.position == 0
  claim every who in 0..result.who { reads_a_word(scene.travelers[who], scene.letters) }
  claim if every traveler in scene.travelers { reads_a_word(traveler, scene.letters) } {
    result.who == 0
  } else {
    not reads_a_word(scene.travelers[result.who], scene.letters)
  }

  Cursor { who: in_turn(scene, 0).first_where(who => scene.mood(who) != :satisfied) else 0 }
}

pub fn Cursor.traveler(self, scene: Scene) -> Traveler { scene.travelers[@who] }

pub fn Cursor.place(self, scene: Scene) -> Place { @traveler(scene).place(@position) }

// Moves along the word, and stops at its ends.
pub fn Cursor.step(edit self, scene: Scene, steps: Int) {
  @position = (@position + steps).clamp(0, @traveler(scene).length - 1)
}

// Moves to the start of another traveler's word, and goes round from the last to the first.
pub fn Cursor.turn(edit self, scene: Scene, steps: Int) {
  self = Cursor { who: (@who + steps).floor_mod(scene.travelers.size) }
}

pub fn Cursor.turn_to_unsatisfied(edit self, scene: Scene) {
  who = in_turn(scene, @who + 1).first_where(who => scene.mood(who) != :satisfied) else return
  self = Cursor { who }
}

// Moves to a suitcase, and stays with the same traveler if they read it. Picking the suitcase that
// the cursor is already on turns to the next traveler who reads it.
pub fn Cursor.pick(edit self, scene: Scene, place: Place) {
  first = if place == @place(scene) { @who + 1 } else { @who }
  for who in in_turn(scene, first) {
    position = scene.travelers[who].route().find(place) else continue
    self = Cursor { who, position }
    return
  }
}

// Returns the belt with a letter typed at the cursor. A word is typed whole, straight over the
// letters that are there. On a printed letter, the same letter moves past it, and any other goes on
// the word's next suitcase that isn't printed.
pub fn Cursor.type_letter(edit self, scene: Scene, letter: Letter) -> Belt {
  spec here = (old self).place(scene)
  claim @who == old @who

  // A word that suits the printed letters goes in a key to a suitcase, and changes no other.
  claim if (scene.printed[here] else letter) == letter {
    @position == min(old @position + 1, @traveler(scene).length - 1)
      and every place in 0..place_count {
        result[place] == if place == here { some(letter) } else { scene.letters[place] }
      }
  }

  var letters = scene.letters
  if scene.printed[@place(scene)] != some(letter) {
    @position = @next_open_position(scene) else return letters
    letters[@place(scene)] = letter
  }

  @step(scene, 1)
  letters
}

// Returns the belt without the player's letter at the cursor, or else without the one before it.
pub fn Cursor.backspace(edit self, scene: Scene) -> Belt {
  claim @who == old @who and @position <= old @position

  // It erases nothing but the suitcase where the cursor ends up.
  claim every place in 0..place_count {
    result[place] == scene.letters[place] or (place == @place(scene) and result[place] is none)
  }

  var letters = scene.letters
  latest = if letters[@place(scene)] is none { @position - 1 } else { @position }
  @position = @open_positions(scene).last_where(open => open <= latest) else return letters
  letters[@place(scene)] = none
  letters
}

fn Cursor.next_open_position(self, scene: Scene) -> Int? {
  require 0 <= @position < @traveler(scene).length
  claim if scene.printed[@place(scene)] is none { result == some(@position) }

  @open_positions(scene).first_where(open => open >= @position)
}

// The positions in the word whose letters aren't printed.
fn Cursor.open_positions(self, scene: Scene) -> List<Int> {
  var open = List<Int>()
  for position, place in @traveler(scene).route() {
    if scene.printed[place] is none { open.push(position) }
  }

  open
}

// Every traveler once, beginning with this one.
fn in_turn(scene: Scene, first: Int) -> List<Int> {
  count = scene.travelers.size
  List.filled_by(count, offset => (first + offset) % count)
}
