// The belt that's on the screen, as the keys and the views see it. It's the draft's or the game's.
import ./address
import ./making
import ./motion
import ./play
import ./rules/belt { Place }
import ./rules/cursor { Cursor }
import ./rules/input { Input }

live is_making = address.screen is :draft

pub live scene = if @is_making { making.scene } else { play.scene }
pub live cursor: Cursor? = if @is_making { making.cursor } else { play.cursor }
pub live can_edit = @is_making or play.can_edit

// The traveler and the suitcase that a key would go to, if any.
pub live traveler = if @can_edit { @cursor?.traveler(@scene) } else { none }
pub live place: Place? = if @is_making { making.place } else { play.place }

// The draft's belt never runs, so nobody goes home from it.
pub live moved = if @is_making { none } else { motion.moved }
pub live step = if @is_making { none } else { motion.step }
pub live is_running = @moved is not none
pub live is_ready = not @is_making and play.game.is_ready()
pub live is_won = not @is_making and play.game.is_won()

task board_flight {
  restart on address.flight, address.trip()

  play.board()
}

// Otherwise a run would go on behind the draft, and send people home.
task leave_run {
  restart on address.screen

  play.stop_run()
}

pub fn perform(input: Input) {
  if @is_making { making.perform(input) } else { play.perform(input) }
}

pub fn is_home(who: Int) -> Bool { not @is_making and play.game.is_home[who] }

pub fn is_selected(who: Int) -> Bool { @can_edit and @cursor?.who == who }

pub fn is_on_route(suitcase: Place) -> Bool {
  @traveler is some(reader) and reader.route().has(suitcase)
}

// The first traveler to whom the running belt has just brought this suitcase.
pub fn watcher_of(suitcase: Place) -> Int? {
  if not @is_running { return none }
  play.game.puzzle.everyone().first_where(who => play.watched_by(who) == suitcase)
}
