// Words that were added after the puzzles were frozen, and the second solutions that they give.
import test_tabs { css }
import ./helpers { clear_with, open_muted, shown_belt, type_words, verdicts }

with test_tabs

test "CARP is an animal, and clears a flight that was built from WASP" {
  (animal, belt) = each(("carp", "PPUAYONJCPATR"), ("wasp", "PPUAYONJWPATS"))
  tab = open_muted("/?night=1&flight=2")
  expect shown_belt(tab) == "PP.......PAT." and verdicts(tab)[2] == "2 words fit"
  tab.click(css("summary"))
  type_words(tab, "poppy japan ")
  expect tab.texts(css(".fitting .word")) == ["CARP", "WASP"]
  type_words(tab, "{animal} tuna")
  expect shown_belt(tab) == belt and tab.is_disabled("Hint")
  tab.press("enter")
  tab.click("Skip ahead")
  expect tab.is_visible("Everyone has gone home.")
  tab.reload()
  expect tab.is_visible("Everyone has gone home.")
  expect tab.texts(css(".flight.cleared b")) == ["00:20"]
}

test "a hint comes from the belt that the flight was built from, even over an added word" {
  tab = open_muted("/?night=1&flight=2")
  type_words(tab, each("", "  carp"))
  tab.click("Suitcase 9")
  tab.click("Hint")
  expect tab.texts(css(".printed[aria-label='Suitcase 9']")) == ["W"]
}

test "plural parts of the body are counted and accepted" {
  tab = open_muted("/?night=4&flight=4")
  mei = tab.texts(css(".board .habit")).find_where(habit => habit.starts_with("Mei"))
    else panic("Mei isn't here")
  expect verdicts(tab)[mei] == "43 words fit"
  tab.click(css(".board .who-{mei} .about"))
  type_words(tab, "ears")
  expect verdicts(tab)[mei] == "ready"
}

test "either of a flight's two solutions clears it" {
  tab = open_muted("/?night=30&flight=3")
  clear_with(tab, "{each("pear", "peas")} lemon hail maple")
  expect tab.is_visible("Everyone has gone home.")
}
