import ./samples { comeback, election }

test "the right ballots play through three rounds, and put the goat in office" {
  expect scenes(comeback(), true) == [
    :sealed, :sorted(0), :dropped(0, :vicar), :sorted(1), :dropped(1, :squire), :sorted(2),
    :won(:goat), :in_office,
  ]

  expect scenes(comeback(), false).last() == Scene.won(:goat)
}

test "a tie ends the replay" {
  ballots = election("BSVG BSVG BSVG BSVG BSVG BSVG GSVB GSVB GSVB SGVB SGVB VSGB")
  expect scenes(ballots, false) == [:sealed, :sorted(0), :dropped(0, :vicar), :sorted(1), :tied(1)]
}

test "ballots that move land on top of the pile" {
  expect pile(comeback(), [], :goat) == [2, 7, 9]
  expect pile(comeback(), [:vicar], :goat) == [2, 7, 9, 4]
  expect pile(comeback(), [:vicar, :squire], :goat) == [2, 7, 9, 4, 3, 6, 10]
  expect pile(comeback(), [:vicar, :squire], :squire) == []
}
