import test_tabs { css, open_tab }

with test_tabs

test "the belt has thirteen suitcases, and the printed letters are on the right ones" {
  tab = open_tab("/")
  expect tab.texts(css(".suitcase")) == ["", "", "B", "", "", "", "R", "M", "Y", "E", "E", "", ""]
  expect tab.texts(css(".bubble")) == ["weather?", "country?", "clothing?"]
}

test "the drawing shows the route of whoever reads the suitcase that's picked" {
  tab = open_tab("/")
  tab.click("Suitcase 13")
  expect tab.texts(css(".interval")) == ["2nd"]
  expect tab.texts(css(".place.noticed")) == ["2", "4", "9", "11", "13"]
  expect tab.texts(css(".place.start")) == ["9"]
  expect tab.texts(css(".suitcase.noticed")) == ["", "", "Y", "E", ""]
  expect tab.attribute(css(".suitcase.current"), "aria-label") == "Suitcase 13"

  // Place 9 is 8/13 of the way round, and the first hop goes from there to place 11.
  expect tab.attribute(css(".selected .mark"), "transform") == "rotate(221.54)"
  expect tab.attribute(css(".selected .spot"), "transform") == "translate(-230.1 259.7)"
  expect tab.count(css(".hop.lit")) == 4
  expect tab.attribute(css(".hop.lit:first-child"), "d")
    == "M -98.1 110.8 Q -74.8 28.4 -146.9 -17.8"
}

test "a suitcase has a sticker for each traveler who reads it" {
  tab = open_tab("/")
  expect tab.count(css("[aria-label='Suitcase 2'] .sticker")) == 3
  expect tab.count(css("[aria-label='Suitcase 4'] .sticker")) == 1
  expect tab.count(css("[aria-label='Suitcase 4'] .sticker.who-1")) == 1
}
