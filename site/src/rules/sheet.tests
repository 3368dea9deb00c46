import ./samples { comeback, comeback_losers, spell_sheet }

fn whole() -> Sheet { written_for(comeback(), comeback_losers()) }

fn bitten(holes: [Int]) -> Sheet {
  var sheet = whole()
  for hole in reverse holes { _ = sheet.tallies.remove(hole) }
  sheet
}

expect spell_sheet(whole()) == "5 3 1 3 / 5 3 4 / 5 7"
expect whole().describes(comeback(), comeback_losers())

test "a round's only hole is whatever makes twelve" {
  sheet = bitten([3, 4, 8])
  expect spell_sheet(sheet) == "5 3 1 ? / ? 3 4 / 5 ?"
  expect spell_sheet(sheet.mended()) == "5 3 1 3 / 5 3 4 / 5 7"
}

test "a pile that's the same before and after a hole is the same in it" {
  sheet = bitten([4, 6])
  expect spell_sheet(sheet) == "5 3 1 3 / ? 3 ? / 5 7"
  expect spell_sheet(sheet.mended()) == "5 3 1 3 / 5 3 4 / 5 7"
}

test "the goat needs seven in the last round, which can settle it" {
  expect spell_sheet(bitten([7, 8]).mended()) == "5 3 1 3 / 5 3 4 / 5 7"
}

test "holes that could be filled in two ways are left" {
  expect spell_sheet(bitten([2, 3]).mended()) == "5 3 ? ? / 5 3 4 / 5 7"
}

test "a pile's growth is how many ballots moved to it" {
  clues = whole().clues()
  expect clues.has(:total(:village, :moves_to_row(0, :goat), 1))
  expect clues.has(:total(:village, :moves_to_row(1, :goat), 3))
  expect clues.has(:total(:village, :moves_to_row(1, :runner_up), 0))
  expect clues.size == 9 + 5
}
