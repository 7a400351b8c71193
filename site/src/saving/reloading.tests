// What's still there after a reload, or on a later visit.
import test_tabs { css, wait }
import ../helpers { open_muted, opening_belt, shown_belt, shown_readings, type_words, verdicts }

with test_tabs

test "letters, hints and those who went home outlast a reload" {
  tab = open_muted("/")
  tab.click("Hint")
  type_words(tab, "breeze")
  tab.click("Run the belt")
  wait(8s)

  // Ada has left, so the cursor has moved on to Bo.
  type_words(tab, "yemen")
  tab.reload()
  expect verdicts(tab) == ["home", "ready", "1 word fits"]
  expect tab.count(css(".suitcase.printed")) == 7
}

test "each flight keeps its own letters, and a new visit opens the last one played" {
  tab = open_muted("/")
  type_words(tab, "breeze")
  tab.click("00:20 from Oslo")
  type_words(tab, "poppy")
  tab.close()

  later = open_muted("/")
  expect shown_readings(later)[0] == "POPPY"
  later.click("23:05 from Lisbon")
  expect shown_readings(later)[0] == "BREEZE"
}

test "a flight stays ticked when it's played again" {
  tab = open_muted("/")
  type_words(tab, "breeze yemen helmet ")
  wait(8s)
  tab.click("Play it again")
  tab.reload()
  expect shown_belt(tab) == opening_belt and tab.texts(css(".flight.cleared b")) == ["23:05"]
}

// The other tests would miss a change to how a save is written, if it were read the same new way.
test "a save that's already in someone's browser opens on its own flights" {
  tab = open_muted("/")
  save = """
    \{"latest":\{"night":323,"number":4},"cleared":[1],"games":[
      [0,\{"letters":".EBN.ZRMYEE.X","hints":[3],"gone_home":[0]}],
      [1935,\{"letters":"QQQQQQQQQQQQQ","hints":[],"gone_home":[]}]]}
    """
  tab.store(:local, "progress", save)
  tab.visit("/")
  expect tab.address() == "/?night=323&flight=4" and shown_belt(tab) == "QPQQQQQAQQQQU"
  tab.visit("/?night=1&flight=1")
  expect shown_belt(tab) == ".EBN.ZRMYEE.X" and verdicts(tab) == ["home", "stuck", "1 word fits"]
  expect tab.texts(css(".suitcase.printed")).join("") == "BNRMYEE"
  expect tab.texts(css(".flight.cleared b")) == ["00:20"]
}
