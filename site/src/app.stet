import widgets/tooltips { Tooltips }
import ./address
import ./focus
import ./keys
import ./making
import ./play
import ./progress
import ./rules/flights { first_flight }
import ./rules/game { Game }
import ./rules/saved { SavedGame }
import ./sound
import ./views/announcement { Announcement }
import ./views/board { Board }
import ./views/carousel { Carousel }
import ./views/controls { Controls, SoundButton }
import ./views/draft_controls { DraftControls, TravelerControls }
import ./views/farewell { Farewell }
import ./views/header { BackToTheNight, Header }
import ./views/help { Basics, HelpButton }
import ./views/keypad { Keypad }
import ./views/sharing { Sharing }
import ./views/word_list { WordList }

// Apart from resuming a save, the page sends people home only by a run, and prints only by Hint.
claim never uses Game.send_home except [play.run_belt, play.skip_run]
claim never uses Game.send_home_among except [SavedGame.resume]
claim never uses Game.print_hint except [play.hint, SavedGame.resume]

// A new game has no hints, so only "Play it again" may start one in place of the saved game.
claim never uses Game.new except [play.start_over, SavedGame.resume]

// Resuming is let off above, so it's kept to what the browser has stored, and not a made-up save.
claim never uses SavedGame.resume except [progress.resume]

// These two can't be undone, so no key, task or other view may do them.
claim never uses play.hint except [Controls]
claim never uses play.start_over except [Farewell]

// Only the draft's own moves save it, and none of them saves a game.
claim never uses progress.save_draft except [making.save_and_show]
claim never uses progress.save_game except [play.save_and_show, play.start_over]

// Both of those go through the one write, which needs a change. Nothing else is stored but the
// sound's setting.
claim never uses progress.write except [progress.save_game, progress.save_draft]
claim never uses Storage.set except [progress.write, sound.toggle]

with sound.Bells = sound.BrowserBells {}

view Page() {
  <div
    id={focus.game_id}
    class="dark"
    tabindex="-1"
    on.keydown={keys.press(event)}
    on.mouseup={focus.release_pointer(event)}
    on.contextmenu={focus.open_context_menu(event)}
  >
    <Header/>
    match address.screen {
      :nightly(_) | :charter(_) => <Playing/>
      :draft => <Making/>
      :damaged_link => <DamagedLink/>
    }
    <Tooltips/>
  </div>
}

view Playing() {
  <main class="hall" key={address.trip()}>
    <Carousel/>
    <div class="desk">
      <Announcement/>
      <Board/>
      if play.game.is_won() {
        <Farewell/>
      } else {
        <Controls/>
        <WordList who={play.cursor.who}/>
        if address.screen == :nightly(first_flight) { <Basics/> }
      }
      <footer class="row"><HelpButton/><SoundButton/></footer>
    </div>
  </main>
  if not play.game.is_won() { <Keypad/> }
}

view Making() {
  <main class="hall">
    <Carousel/>
    <div class="desk">
      <Sharing/>
      <Announcement/>
      <DraftControls/>
      <Board/>
      <TravelerControls/>
      if making.cursor is some(cursor) { <WordList who={cursor.who}/> }
      <footer class="row"><HelpButton/></footer>
    </div>
  </main>
  <Keypad/>
}

view DamagedLink() {
  <main class="flow narrow">
    <h2>"This link is damaged."</h2>
    <p class="muted">
      "Part of it may have been lost on the way. Ask whoever made it to send it again."
    </p>
    <div class="row"><BackToTheNight/></div>
  </main>
}
