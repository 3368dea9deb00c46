import ./clue { Clue }
import ./evidence { Evidence }
import ./samples { comeback, comeback_losers, election }
import ./sheet

// The sample election, with every ballot read aloud.
fn comeback_puzzle() -> Puzzle {
  evidence = Evidence {
    sheet: sheet.written_for(comeback(), comeback_losers()),
    head_to_heads: [],
    gossip: List.filled_by(12, voter => Clue.about(voter, :exactly(comeback()[voter]))),
  }

  Puzzle.of(evidence, comeback(), comeback_losers()) else panic("the sample isn't a puzzle")
}

test "the right ballots play through three rounds, and put the goat in office" {
  expect scenes(comeback_puzzle(), comeback(), comeback_losers()) == [
    :sealed, :sorted(0), :dropped(0, :vicar), :sorted(1), :dropped(1, :squire), :sorted(2),
    :won(:goat), :in_office,
  ]

  var wrong: Ballots = comeback()
  wrong[2] = samples.ballot("GBVS")
  expect scenes(comeback_puzzle(), wrong, comeback_losers()).last() == Scene.won(:goat)
}

test "when the goat drops out, the winner needn't be who holds the first ballot" {
  ballots = election("SBVG SBVG SBVG SBVG SBVG BSVG BSVG BSVG BSVG VBSG VBSG GBSV")
  expect scenes(comeback_puzzle(), ballots, comeback_losers()) == [
    :sealed, :sorted(0), :dropped(0, :goat), :sorted(1), :dropped(1, :vicar), :sorted(2),
    :won(:baker),
  ]
}

test "a tie ends the replay" {
  ballots = election("BSVG BSVG BSVG BSVG BSVG BSVG GSVB GSVB GSVB SGVB SGVB VSGB")
  expect count(ballots) == [:sealed, :sorted(0), :dropped(0, :vicar), :sorted(1), :tied(1)]
}

test "the right ballots with the wrong names win the count, but not the office" {
  named = each(runoff.all_orders)
  last = scenes(samples.nameless_comeback(), comeback(), named).last()
  expect last == if named == comeback_losers() { Scene.in_office } else { Scene.won(:goat) }
}
