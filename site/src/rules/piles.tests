import ./samples { comeback, election }

test "ballots that move land on top of the pile" {
  expect pile(comeback(), [], :goat) == [2, 7, 9]
  expect pile(comeback(), [:vicar], :goat) == [2, 7, 9, 4]
  expect pile(comeback(), [:vicar, :squire], :goat) == [2, 7, 9, 4, 3, 6, 10]
  expect pile(comeback(), [:vicar, :squire], :squire) == []
}

test "the picture has room for eight cards, or for the tallest pile of any round that's counted" {
  expect room(comeback()) == 8
  expect room(election("BSVG BSVG BSVG BSVG BSVG BSVG BSVG BSVG BSVG BSVG BSVG BSVG")) == 12
  expect room(election("BSVG BSVG BSVG BSVG BSVG BSVG GSVB GSVB GSVB SBGV SBGV VBSG")) == 9
}

test "a pile's cards keep their size until they wouldn't fit" {
  expect [0, 7, 8, 9, 12].map(cards => pitch(cards, 608, 76)) == [76, 76, 76, 67, 50]
}
