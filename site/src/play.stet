// The game that goes with the screen, and the moves that the player can make in it.
import extra/undo { History }
import ./address
import ./motion
import ./progress
import ./rules/belt { Belt, Place, blank_belt }
import ./rules/cursor { Cursor }
import ./rules/game { Game }
import ./rules/input { Input }
import ./rules/retracing { Direction, retrace }
import ./rules/running

// What has just happened that the player should be told about.
pub type News = nothing | ran(left: List<Int>) | hinted(Place) | came_back(List<Int>)

var trip = address.trip()
pub var game = progress.resume(@trip, address.puzzle())
pub var cursor = Cursor.at_first_unsatisfied(@game.scene())
pub var news = News.nothing
var history = History<Belt>.new()

pub live scene = @game.scene()
pub live can_edit = not motion.is_running and not @game.is_won()
pub live can_undo = retrace(@history, @game, :back) is not none
pub live can_redo = retrace(@history, @game, :forward) is not none
pub live place: Place? = if @can_edit { @cursor.place(@scene) } else { none }
live traveler = @cursor.traveler(@scene)

task catch_up {
  restart on progress.saved_game(@trip)

  theirs = progress.resume(@trip, @game.puzzle)
  if theirs != @game { begin(theirs) }
}

// Resumes the saved game that goes with the screen.
pub fn board() {
  // A puzzle is slow to build, and the page starts with its first one built.
  puzzle = if address.trip() == @trip { copy @game.puzzle } else { address.puzzle() }
  @trip = address.trip()
  begin(progress.resume(@trip, puzzle))
}

// Returns false if another tab got there first.
pub fn start_over() -> Bool {
  fresh = Game(@game.puzzle)
  if not progress.save_game(@trip, @game, fresh) { return false }
  begin(fresh)
  true
}

fn begin(take fresh: Game) {
  stop_run()
  @game = fresh
  @cursor = Cursor.at_first_unsatisfied(@game.scene())
  @news = :nothing
  @history.clear()
}

pub fn perform(input: Input) {
  match input {
    :select(at) => @cursor = at
    :pick_suitcase(picked) => @cursor.pick(@scene, picked)
    :step_cursor(steps) => @cursor.step(@scene, steps)
    :turn_cursor(steps) => @cursor.turn(@scene, steps)
    :go_on => if @game.is_ready() { run_belt() } else { @cursor.turn_to_unsatisfied(@scene) }
    :type_letter(letter) => if @can_edit { take_undoable_step(@cursor.type_letter(@scene, letter)) }
    :backspace => if @can_edit { take_undoable_step(@cursor.backspace(@scene)) }
    :write_word(word) => if @can_edit { take_undoable_step(@traveler.write(word, @game.letters)) }
    :undo => go_through_history(:back)
    :redo => go_through_history(:forward)
  }
}

pub fn clear() {
  if @can_edit { take_undoable_step(blank_belt) }
}

fn go_through_history(direction: Direction) {
  found = retrace(@history, @game, direction) else return
  if @can_edit and save_and_show(game_with(found.letters)) { @history = found.history }
}

// A hint isn't a step that can be undone, since it can't be unseen.
pub fn hint() {
  if not @can_edit { return }
  route = @traveler.route()
  hinted = @game.place_to_hint(route[@cursor.position..] + route) else return
  var next = copy @game
  next.print_hint(hinted)
  save_and_show(next, other_news: :hinted(hinted))
}

fn take_undoable_step(letters: Belt) {
  before = copy @game.letters
  if save_and_show(game_with(letters)) and @game.letters != before { @history.record(before) }
}

fn game_with(letters: Belt) -> Game {
  var next = copy @game
  next.reletter(letters)
  next
}

// Returns false if another tab got there first. The move was then made on a game that has gone, and
// `catch_up` shows that tab's game instead.
fn save_and_show(take next: Game, other_news: News = :nothing) -> ignorable Bool {
  if not progress.save_game(@trip, @game, next) { return false }
  returned = @game.gone_home().filter(who => not next.is_home[who])
  @news = if returned.is_empty() { other_news } else { :came_back(returned) }
  @game = next
  true
}

pub action run_belt() {
  skip if running

  if @game.is_won() { return }
  if not Window.matches_media("(prefers-reduced-motion: reduce)") {
    await motion.turn(running.steps_in_run(@game.puzzle.travelers))
  }

  finish_run()
}

pub fn skip_run() {
  run_belt.stop()
  finish_run()
}

pub fn stop_run() {
  run_belt.stop()
  motion.reset()
}

// The suitcase that the running belt has just brought to a traveler, if they notice it.
pub fn watched_by(who: Int) -> Place? { @game.watched_by(who, try motion.step) }

fn finish_run() {
  motion.reset()
  var next = copy @game
  next.send_home()
  left = next.gone_home().filter(who => not @game.is_home[who])
  if save_and_show(next, other_news: :ran(left)) and @game.is_home[@cursor.who] {
    @cursor.turn_to_unsatisfied(@scene)
  }
}
