// The belt that's on the screen, as the keys and the views see it. It's the draft's or the game's.
import ./address
import ./making
import ./motion
import ./play
import ./rules/belt { Letter, Place }
import ./rules/cursor { Cursor }

live is_making = address.screen is :draft
pub live scene = if @is_making { making.scene } else { play.scene }
pub live can_edit = @is_making or play.can_edit
pub live cursor: Cursor? = if @is_making { making.cursor } else { play.cursor }

// The traveler and the suitcase that a key would go to, if any.
pub live traveler = if @can_edit { @cursor?.traveler(@scene) } else { none }

pub live place: Place? = if @is_making {
  making.place
} else if @can_edit {
  play.cursor.place(play.scene)
} else {
  none
}

pub live is_ready = not @is_making and play.game.is_ready()
pub live is_won = not @is_making and play.game.is_won()

// The draft's belt never runs.
pub live moved = if @is_making { none } else { motion.moved }
pub live step = if @is_making { none } else { motion.step }
pub live is_running = @moved is not none

task board_flight {
  restart on address.flight, address.trip()

  play.board()
}

// Otherwise a run would send people home behind the draft.
task leave_run {
  restart on address.screen

  play.stop_run()
}

// The first traveler to whom the running belt has just brought this suitcase.
pub fn watcher_of(suitcase: Place) -> Int? {
  if not @is_running { return none }
  play.game.puzzle.everyone().first_where(who => play.watched_by(who) == suitcase)
}

pub fn is_home(who: Int) -> Bool { not @is_making and play.game.is_home[who] }

pub fn is_selected(who: Int) -> Bool { @can_edit and @cursor?.who == who }

pub fn is_on_route(suitcase: Place) -> Bool {
  @traveler is some(reader) and reader.route().has(suitcase)
}

pub fn select(who: Int, position: Int = 0) {
  if @is_making {
    making.select(who, position: position)
  } else {
    play.select(who, position: position)
  }
}

pub fn pick_suitcase(picked: Place) {
  if @is_making { making.pick_suitcase(picked) } else { play.pick_suitcase(picked) }
}

pub fn step_cursor(steps: Int) {
  if @is_making { making.step_cursor(steps) } else { play.step_cursor(steps) }
}

pub fn turn_cursor(steps: Int) {
  if @is_making { making.turn_cursor(steps) } else { play.turn_cursor(steps) }
}

pub fn go_on() {
  if @is_making { making.go_on() } else { play.go_on() }
}

pub fn type_letter(letter: Letter) {
  if @is_making { making.type_letter(letter) } else { play.type_letter(letter) }
}

pub fn backspace() {
  if @is_making { making.backspace() } else { play.backspace() }
}

pub fn write_word(word: Str) {
  if @is_making { making.write_word(word) } else { play.write_word(word) }
}

pub fn take_back() {
  if @is_making { making.take_back() } else { play.take_back() }
}

pub fn put_back() {
  if @is_making { making.put_back() } else { play.put_back() }
}
