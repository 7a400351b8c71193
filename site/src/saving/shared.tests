// The moves and saves that this folder's tests share.
import json
import test_tabs { BrowserTab, css }
import ../helpers { clear_with, type_words }
import ../rules/flights { Flight }
import ../rules/progress { Progress }
import ../rules/saved { SavedGame }

// Everything that a player can do that's saved.
pub type Move = letter | erase | peeked_word | clear | undo | redo | hint | end_run | play_again

pub const their_game = SavedGame { letters: ".EBN.ZRMYEE.X", hints: [3], gone_home: [0] }

pub const three_saves: Str = """
  \{"latest":\{"night":323,"number":4},"cleared":[0,1935,2],"games":[
    [0,\{"letters":".EBN.ZRMYEE.X","hints":[3],"gone_home":[0]}],
    [1935,\{"letters":"QQQQQQQQQQQQQ","hints":[4],"gone_home":[1]}],
    [2,\{"letters":"LDPA.HCL.I.A.","hints":[],"gone_home":[]}]]}
  """

pub fn prepare_for(move: Move, tab: BrowserTab) {
  type_words(tab, "breeze yemen hel")
  match move {
    :redo => tab.click("Undo")
    :peeked_word => tab.click(css("summary"))
    :end_run => tab.click("Run the belt")
    :play_again => { clear_with(tab, "met") }
    else => {}
  }
}

pub fn make(move: Move, tab: BrowserTab) {
  match move {
    :letter => tab.press("t")
    :erase => tab.press("backspace")
    :peeked_word => tab.click("HELMET")
    :clear => tab.click("Clear the belt")
    :undo => tab.click("Undo")
    :redo => tab.click("Redo")
    :hint => tab.click("Hint")
    :end_run => tab.click("Skip ahead")
    :play_again => tab.click("Play it again")
  }
}

// Another tab saves a game, and the browser hasn't yet told this one.
pub fn save_unheard(tab: BrowserTab, flight: Flight) {
  var theirs = stored_progress(tab)
  theirs.games[flight.index()] = their_game
  tab.store(:local, "progress", json.encode(theirs), is_heard: false)
}

pub fn stored_progress(tab: BrowserTab) -> Progress { json.decode<Progress>(stored_text(tab)) }

pub fn stored_text(tab: BrowserTab) -> Text {
  tab.stored(:local, "progress") else panic("nothing was saved")
}

// The first and third flights are as `three_saves` has them.
pub fn expect_others_in(after: Progress) {
  before = json.decode<Progress>(three_saves)
  for index in [0, 2] {
    expect after.games.get(index) == before.games.get(index) and after.cleared.has(index)
  }
}
