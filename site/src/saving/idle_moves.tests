// Whatever changes nothing saves nothing, so that it can't cost another tab its unsaved work.
import test_tabs { BrowserTab, css }
import ../helpers {
  cursor_in, open_muted, open_with_draft, run_through, shown_belt, shown_readings, type_words,
}
import ../rules/draft { panda_draft }
import ./shared { stored_text, their_game, three_saves }

with test_tabs

// Things that a player can do that change no letter or hint, and send nobody home.
type Idle = erase_nothing | printed_letter | same_letter | same_word | run_for_nobody

test "Backspace, a printed letter and an empty run in one tab don't erase another's unsaved game" {
  (first, second) = open_with_unsaved_spine()
  second.press("backspace")
  second.click(css(".board .who-1 .about"))
  second.press("s")
  run_through(second)
  expect shown_belt(first) == "CES..PLRI..N."
  first.click(css(".board .who-2 .about"))
  type_words(first, "apron")
  first.reload()
  for tab in [first, second] {
    expect shown_belt(tab) == "CESA.PLRIO.N."
    expect tab.texts(css(".printed[aria-label='Suitcase 1']")) == ["C"]
  }
}

test "a real move in one tab replaces another's unsaved game" {
  (first, second) = open_with_unsaved_spine()
  second.click(css(".board .who-2 .about"))
  type_words(second, "apron")
  for tab in [first, second] { expect shown_belt(tab) == "..SA.PLR.O.N." }
}

// Two tabs on one flight. The first has a word and a hint that it couldn't save, and there's room
// now.
fn open_with_unsaved_spine() -> (BrowserTab, BrowserTab) {
  (first, second) = (open_muted("/?night=2&flight=3"), open_muted("/?night=2&flight=3"))
  first.set_storage_full(true)
  first.click(css(".board .who-1 .about"))
  type_words(first, "spine")
  first.click("Hint")
  expect shown_belt(first) == "CES..PLRI..N."
  first.set_storage_full(false)
  (first, second)
}

test "whatever changes nothing stores nothing, not even what this tab couldn't save before" {
  set_time_limit(120s)
  (idle, was_full) = (each(Idle.all), each(false, true))
  (tab, other) = (open_muted("/"), open_muted("/"))
  tab.set_storage_full(was_full)
  prepare_to_idle(idle, tab)

  // This also makes the other flight the latest, if it can be saved.
  other.click("00:20 from Oslo")
  other.set_storage_full(was_full)
  type_words(other, "poppy")
  other.click("23:05 from Lisbon")
  if was_full { type_words(other, " yemen") }
  for either in [tab, other] { either.set_storage_full(false) }

  before = (tab.stored(:local, "progress"), shown_belt(tab), other.screen())
  stay_idle(idle, tab)
  expect (tab.stored(:local, "progress"), shown_belt(tab), other.screen()) == before
}

test "a tab that's behind catches up even at something that changes nothing" {
  set_time_limit(120s)
  (idle, was_full) = (each(Idle.all), each(false, true))
  tab = open_muted("/")
  tab.set_storage_full(was_full)
  prepare_to_idle(idle, tab)
  tab.set_storage_full(false)
  tab.store(:local, "progress", three_saves, is_heard: false)
  stay_idle(idle, tab)
  expect shown_belt(tab) == their_game.letters and stored_text(tab) == three_saves
  expect cursor_in(tab).starts_with("Bo's letter 1,")
}

fn prepare_to_idle(idle: Idle, tab: BrowserTab) {
  type_words(tab, "breeze")
  run_through(tab)
  if idle == :same_word { tab.click(css("summary")) }
}

fn stay_idle(idle: Idle, tab: BrowserTab) {
  tab.click(css(".board .who-0 .about"))
  match idle {
    :erase_nothing => tab.press("backspace")
    :printed_letter => tab.press("b")
    :same_letter => {
      tab.click("Suitcase 6")
      tab.press("z")
    }
    :same_word => tab.click("BREEZE")
    :run_for_nobody => run_through(tab)
  }
}

test "what leaves a draft as it was saves nothing, so it costs another tab no letter" {
  (first, second) = (open_with_draft(panda_draft([])), open_muted("/?make"))
  for (tab, key) in [(first, "x"), (second, "backspace")] {
    tab.set_storage_full(true)
    tab.press(key)
  }

  for tab in [first, second] { tab.set_storage_full(false) }
  before = (first.stored(:local, "progress"), first.screen())
  for step in 0..3 {
    match step {
      0 => second.press("backspace")
      1 => {
        second.click("Suitcase 4")
        second.press("e")
      }
      else => {
        second.click("Change Ada")
        second.click("Change")
      }
    }

    expect (first.stored(:local, "progress"), first.screen()) == before
  }

  expect shown_readings(first)[0] == "XENGUIN" and shown_readings(second)[0] == ".ENGUIN"
}
