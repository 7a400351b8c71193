import test_tabs { css, open_tab }
import ../helpers { shown_readings }

with test_tabs

test "the board says what each traveler wants and reads" {
  tab = open_tab("/")
  expect tab.texts(css(".board .wish")) == ["a weather word", "a country", "something to wear"]
  expect tab.texts(css(".board .habit"))
    == ["Ada · every 4th from 3", "Bo · every 2nd from 9", "Cleo · every 3rd from 12"]
  expect tab.texts(css(".announcement"))
    == ["Ada starts at suitcase 3 and notices every 4th one. Type a weather word, in 6 letters."]
  expect shown_readings(tab) == ["BRE..E", "YE...", "...ME."]
  expect tab.attribute(css(".board .who-2 .cell:last-child"), "data-place") == "1"
}
