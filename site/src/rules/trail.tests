import ./ballot { all_ballots }
import ./runoff { all_orders }
import ./samples { comeback_losers }

// Writes the three rounds' piles as initials, as in "S V BG".
fn spell_piles(choices: [Ballot], orders: [Losers]) -> Text {
  rounds = [0, 1, 2].map(round => piles_in(choices, round, orders))
  rounds.map(piles => piles.map(pile => Text(pile.title.first_bytes(1))).join("")).join(" ")
}

fn round_of_boxes(choices: [Ballot], round: Round, orders: [Losers]) -> List<Answer> {
  Fate.all[round..].map(fate => counts_toward(choices, round, fate, orders))
}

test "a ballot could be in any survivor's pile, until its marks say otherwise" {
  orders = [comeback_losers()]
  expect spell_piles(all_ballots, orders) == "BSVG BSG BG"
  expect spell_piles(all_ballots.filter(paper => paper.last == :goat), orders) == "BSV BS B"
  expect spell_piles([samples.ballot("VSGB")], orders) == "V S G"
}

test "with no names, the pile can be known while its row isn't" {
  choices = all_ballots.filter(paper => paper.first == :squire)
  expect spell_piles(choices, all_orders) == "S BSVG BSVG"
  expect round_of_boxes(choices, 0, all_orders) == [:maybe, :maybe, :maybe, :no]
}

test "with no names, the row can be known while its pile isn't" {
  choices = all_ballots.filter(paper => paper.last == :goat)
  expect spell_piles(choices, all_orders) == "BSV BSV BSV"
  expect round_of_boxes(choices, 2, all_orders) == [:yes, :no]
}
