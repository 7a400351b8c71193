import ./belt { blank_belt, parse_belt, spell }
import ./puzzle { sample }

fn with_letters(text: Str) -> Game {
  var game = Game(sample())
  game.reletter(parse_belt(text))
  game
}

test "printed letters can't be changed or erased" {
  expect spell(with_letters("XXXXXXXXXXXXX").letters) == "ZTXOXXXXRXXCL"
  expect spell(with_letters("").letters) == "ZT.O....R..CL"
}

test "a run sends home just those who are satisfied" {
  var game = with_letters("....C.O...A..")
  expect game.is_home == [false, false, false]
  game.send_home()
  expect game.is_home == [true, false, false] and not game.is_won()
}

test "someone comes back only if their own word is spoiled, and then needs another run" {
  var game = with_letters("....C.O...A..")
  game.send_home()
  game.reletter(parse_belt("..X.C.OX..A.."))
  expect game.is_home[0]
  game.reletter(parse_belt("....C.O...E.."))
  game.reletter(parse_belt("....C.O...A.."))
  expect not game.is_home[0]
}

test "a working belt wins once it has run" {
  var game = with_letters("ZTROCIOKRAACL")
  expect game.is_ready() and not game.is_won()
  game.send_home()
  expect game.is_won()
}

test "a hint goes to a letter that's missing or wrong" {
  game = with_letters("....C.X......")
  expect game.place_to_hint([4, 6, 8, 10]) == 6
  expect game.place_to_hint([4, 8]) == 2
  expect with_letters("ZTROCIOKRAACL").place_to_hint([4]) is none
}

test "a hint replaces a wrong letter, and stays" {
  var game = with_letters("......X......")
  game.print_hint(6)
  game.reletter(blank_belt)
  expect spell(game.letters) == "ZT.O..O.R..CL" and game.hints() == [6]
}

test "a hint keeps the earlier ones, and the player's other letters, right or wrong" {
  var game = with_letters("..X.C.X......")
  game.print_hint(6)
  game.print_hint(9)
  expect spell(game.letters) == "ZTXOC.O.RA.CL" and spell(game.printed) == "ZT.O..O.RA.CL"
}
