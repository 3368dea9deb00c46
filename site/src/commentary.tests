import ./clerk
import ./rules/samples { comeback, election }
import ./rules/setter

fn told(ballots: Ballots) -> List<Text> {
  replay.count(ballots).map(scene => announcement(scene, ballots))
}

test "the count is told round by round" {
  expect told(comeback())[2..] == [
    "The Vicar has the fewest votes, with 1, and drops out.",
    "Round 2. The Vicar's pile moves on: 1 to the Goat.",
    "The Squire has the fewest votes, with 3, and drops out.",
    "Round 3. The Squire's pile moves on: 3 to the Goat.",
    "The Goat beats the Baker by 7 votes to 5.",
  ]
}

test "any count is told as a clerk would tell it" (picks: [u8; 12]) {
  ballots: Ballots = picks.map(pick => ballot.all_ballots[Int(pick) % 24])
  expect told(ballots)[1..] == clerk.watch(ballots).map(still => still.said)
}

test "a tie names everyone who's in it" {
  landslide = election("BSVG BSVG BSVG BSVG BSVG BSVG BSVG BSVG BSVG BSVG BSVG BSVG")
  expect told(landslide).last()
    == "There's a tie between the Squire, the Vicar and the Goat, and the count can't go on."
}

test "a loser may have nothing to pass on, and a person may win" {
  ballots = election("BSVG BSVG BSVG BSVG BSVG GSVB GSVB GSVB GSVB GSVB SBVG SBVG")
  expect told(ballots)[3] == "Round 2. The Vicar had no ballots to pass on."
  expect told(ballots).last() == "The Baker beats the Goat by 7 votes to 5."
}

test "any one wrong ballot gets an objection that has a reason" {
  made = setter.make(:stubborn, each(1..=3))
  for voter in 0..voter_count {
    for paper in ballot.all_ballots {
      if paper == made.answer[voter] { continue }
      var ballots: Ballots = copy made.answer
      ballots[voter] = paper
      expect not objection(made.evidence, Entry { ballots, named: made.losers })
        .contains(" 0 clues")
    }
  }
}

test "where the names are eaten, an objection speaks of the player's own" {
  given = samples.nameless_comeback().evidence
  expect objection(given, Entry { ballots: comeback(), named: [:vicar, :baker, :squire] })
    == "You named the Vicar, the Baker and the Squire to go out in that order, with no ties."
      + " Your marks break 7 clues, shown in red."
  var ballots: Ballots = comeback()
  ballots[2] = samples.ballot("GBVS")
  expect objection(given, Entry { ballots, named: samples.comeback_losers() })
    == "The losers went out as you named them, but your marks break 1 clue, shown in red."
}
