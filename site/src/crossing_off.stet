// The words that the player has crossed off in Peek. They last until the screen changes or the
// flight is played again, whatever other tabs do to it. The draft has no way to make one.
import ./address
import ./play
import ./progress
import ./rules/crosses { Crosses }
import ./rules/game { Game }

pub var crosses = Crosses()

task leave_behind {
  restart on address.screen, address.flight

  forget_all()
}

pub fn forget_all() { @crosses = Crosses() }

// Neither of these is a move, so neither changes a letter or the save.
pub fn cross_off(word: Str) {
  claim Game.reletter never called and progress.save_game never called

  if play.can_edit { @crosses.cross_off(play.cursor.who, word) }
}

pub fn bring_back(word: Str) {
  claim Game.reletter never called and progress.save_game never called

  if play.can_edit { @crosses.bring_back(play.cursor.who, word) }
}
