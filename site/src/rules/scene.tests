import ./belt { parse_belt }

// Both want a vehicle of three letters. With the A printed, that's CAB, CAR or VAN.
const drivers: List<Traveler> = [
  Traveler { start: 0, interval: 2, length: 3, subject: :vehicle },
  Traveler { start: 1, interval: 2, length: 3, subject: :vehicle },
]

const two_drivers = Scene(drivers, parse_belt("CCAA"), parse_belt("..AA"))

test "a crossed-off word leaves whichever group it was in, for that traveler alone" {
  var crosses = Crosses()
  for word in ["VAN", "CAB", "JET"] { crosses.cross_off(0, word) }
  expect two_drivers.choices(0, crosses) == Choices {
    fitting: ["CAR"],
    clashing: [],
    ruled_out: ["ARK", "BUS", "TUG"],
    crossed_off: ["CAB", "JET", "VAN"],
  }

  expect two_drivers.choices(1, crosses) == Choices {
    fitting: ["CAB", "CAR"],
    clashing: ["VAN"],
    ruled_out: ["ARK", "BUS", "JET", "TUG"],
    crossed_off: [],
  }
}

test "a word that's crossed off twice is brought back at once" {
  var crosses = Crosses()
  for word in ["CAB", "CAR", "CAB"] { crosses.cross_off(0, word) }
  expect two_drivers.words_left(0, crosses) == []
  crosses.bring_back(0, "CAB")
  expect two_drivers.words_left(0, crosses) == ["CAB"]
}
