import test_tabs { BrowserTab, css, open_tab, wait }
import ./helpers {
  open_muted, opening_belt, run_through, shown_belt, solved_belt, type_words, verdicts,
}
import ./sound { Bells }

with test_tabs

type SilentBells {}

SilentBells is Bells {
  fn ring(self, _who: Int) {}
}

test "each traveler reads the suitcases as they pass, and then everyone goes home" {
  tab = open_muted("/")
  type_words(tab, "breeze yemen helmet")
  expect tab.is_visible("Every reading works. Run the belt!")
  tab.press("enter")

  // That's six and a half steps, so suitcase 9 has just passed Ada, who stands at 55 degrees.
  wait(1700ms)
  expect tab.texts(css(".bubble")) == ["BR", "YEME", "HEL"]
  expect 38.0 < angle_of_suitcase(tab, 9) < 45.0
  expect tab.texts(css(".suitcase.watched")) == ["E", "L"]
  expect tab.count(css(".hop.lit")) == 1 + 3 + 2
  wait(1s)
  expect tab.texts(css(".gone .bubble")) == ["YEMEN"]
  wait(5s)
  expect verdicts(tab) == ["home", "home", "home"] and tab.is_visible("Everyone has gone home.")
  expect angle_of_suitcase(tab, 9) == 221.54

  tab.press("backspace")
  expect shown_belt(tab) == solved_belt
}

test "a traveler who went home comes back if their word is spoiled" {
  tab = open_muted("/")
  type_words(tab, "breeze ")
  tab.click("Run the belt")
  wait(8s)
  expect verdicts(tab) == ["home", "1 word fits", "1 word fits"]
  expect tab.has_text(css(".announcement"), "Ada went home.")
  type_words(tab, "yema")
  expect verdicts(tab) == ["stuck", "stuck", "stuck"] and tab.count(css(".gone")) == 0
  expect tab.is_visible(
    "That brought Ada back! Bo is stuck, since nothing on the country list fits “YEMA·”."
  )
}

test "someone who's at home sits out the next run" {
  tab = open_muted("/")
  type_words(tab, "breeze")
  run_through(tab)
  expect headline(tab) == "Ada went home"
  type_words(tab, "yemen")
  tab.click("Run the belt")
  expect tab.texts(css(".suitcase.watched")) == ["Y", ""]
  tab.click("Skip ahead")
  expect headline(tab) == "Bo went home"
  run_through(tab)
  expect headline(tab) == "Nobody else could read a word"
  expect verdicts(tab) == ["home", "home", "1 word fits"]
}

test "whoever is at home, just the others light up, ring and are named"
    with Bells = SilentBells {} {
  set_time_limit(120s)
  (at_home, expected) = each(
    ("", "Ada and Bo went home"),
    ("0", "Bo went home"),
    ("1", "Ada went home"),
    ("0,1", "Nobody else could read a word"),
  )

  // Ada and Bo have their words, and Cleo hasn't.
  tab = open_tab("/")
  save = `{"games":[[0,{"letters":".EBN.ZRMYEE.M","gone_home":[?]}]]}`
  tab.store(:local, "progress", save.replace("?", at_home))
  tab.set_frame_rate(10)
  tab.click("Run the belt")
  var lit_suitcases = Set<Int>(), lit_hops = Set<Int>()
  while tab.is_visible("Skip ahead") {
    for who in 0..3 {
      if tab.count(css(".suitcase.watched.who-{who}")) > 0 { lit_suitcases.add(who) }
      if tab.count(css(".route.who-{who} .lit")) > 0 { lit_hops.add(who) }
    }

    wait(1s)
  }

  expect headline(tab) == expected
  for who, letters in [6, 5, 6] {
    takes_part = not at_home.contains("{who}")
    expect lit_suitcases.has(who) == takes_part and lit_hops.has(who) == takes_part
    expect notes_rung_by(who) == if takes_part { letters } else { 0 }
  }
}

test "someone who has come back takes part again" with Bells = SilentBells {} {
  tab = open_muted("/")
  type_words(tab, "breeze")
  run_through(tab)
  expect headline(tab) == "Ada went home"
  type_words(tab, "yema")
  tab.click("Undo")
  tab.click("Sound is off")
  tab.click("Run the belt")
  expect tab.texts(css(".suitcase.watched.who-0")) == ["B"] and notes_rung_by(0) == 1
  tab.click("Skip ahead")
  expect headline(tab) == "Ada went home"
}

test "a run plays through with the sound on" {
  set_time_limit(120s)
  tab = open_tab("/")
  tab.set_frame_rate(10)
  type_words(tab, "breeze yemen helmet ")
  wait(8s)
  expect tab.is_visible("Sound is on") and tab.is_visible("Everyone has gone home.")
}

test "nothing can be typed on a moving belt, and a double click runs it or skips it just once" {
  set_time_limit(120s)
  tab = open_muted("/")
  tab.double_click("Run the belt")
  wait(1s)
  type_words(tab, "breeze")
  tab.double_click("Skip ahead")
  expect shown_belt(tab) == opening_belt
  expect tab.has_text(css(".announcement"), "Nobody could read a word.")

  // The skipped run doesn't finish a second time.
  type_words(tab, "breeze")
  wait(10s)
  expect verdicts(tab)[0] == "ready"
}

test "for someone who asks for less motion, a run is over at once" {
  tab = open_muted("/")
  tab.set_reduced_motion(true)
  type_words(tab, "breeze yemen")
  tab.click("Run the belt")
  expect tab.has_text(css(".announcement"), "Ada and Bo went home.")
}

fn notes_rung_by(who: Int) -> Int { Bells.ring.calls.count(call => call.args.who == who) }

fn headline(tab: BrowserTab) -> Text { tab.texts(css(".announcement"))[0].cut('.').0 }

// The degrees clockwise from the top at which a suitcase is drawn.
fn angle_of_suitcase(tab: BrowserTab, number: Int) -> F64 {
  transform = tab.attribute("Suitcase {number}", "transform") else panic("it isn't placed")
  transform.cut(')').0.strip_prefix("rotate(")?.to_float() else panic("it isn't turned")
}
