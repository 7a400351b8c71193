// The belt that's on the screen, as the keys and the views see it.
import ./play
import ./rules/belt { Letter, Place }
import ./rules/cursor { Cursor }

pub live scene = play.scene
pub live can_edit = play.can_edit
pub live cursor: Cursor? = play.cursor

// The traveler and the suitcase that a key would go to, if any.
pub live traveler = if @can_edit { @cursor?.traveler(@scene) } else { none }
pub live place: Place? = if @can_edit { play.cursor.place(play.scene) } else { none }

pub live is_ready = play.game.is_ready()
pub live is_won = play.game.is_won()

pub fn is_home(who: Int) -> Bool { play.game.is_home[who] }

pub fn is_selected(who: Int) -> Bool { @can_edit and @cursor?.who == who }

pub fn is_on_route(suitcase: Place) -> Bool {
  @traveler is some(reader) and reader.route().has(suitcase)
}

pub fn select(who: Int, position: Int = 0) { play.select(who, position: position) }

pub fn pick_suitcase(picked: Place) { play.pick_suitcase(picked) }

pub fn step_cursor(steps: Int) { play.step_cursor(steps) }

pub fn turn_cursor(steps: Int) { play.turn_cursor(steps) }

pub fn go_on() { play.go_on() }

pub fn type_letter(letter: Letter) { play.type_letter(letter) }

pub fn backspace() { play.backspace() }

pub fn write_word(word: Str) { play.write_word(word) }

pub fn take_back() { play.take_back() }

pub fn put_back() { play.put_back() }
