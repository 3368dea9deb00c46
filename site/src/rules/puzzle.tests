import ./clue { Clue }
import ./evidence { HeadToHead }
import ./samples { comeback, comeback_losers }
import ./sheet

// The whole tally sheet, and every ballot read aloud except Edie's, which is "VGSB".
fn all_but_edie(gossip: List<Clue> = [], head_to_heads: List<HeadToHead> = []) -> Evidence {
  told =
    [0, 1, 2, 3, 5, 6, 7, 8, 9, 10, 11].map(voter => Clue.about(voter, :exactly(comeback()[voter])))
  Evidence {
    sheet: sheet.written_for(comeback(), comeback_losers()),
    head_to_heads,
    gossip: told + gossip,
  }
}

test "the tallies fix the choices that the count reaches, and leave the lower ones open" {
  expect samples.spell(solver.deduce(all_but_edie())[4]) == "VGBS VGSB"
  expect Puzzle.of(all_but_edie(), comeback()) is none
}

test "gossip or a head-to-head total can fix the lower choices" {
  total = HeadToHead { upper: :baker, lower: :squire, votes: 7 }
  expect Puzzle.of(all_but_edie(gossip: [:about(4, :puts(:baker, :last))]), comeback()) is not none
  expect Puzzle.of(all_but_edie(head_to_heads: [total]), comeback()) is not none
}

test "a false clue is refused, even where the rest would lead to the answer" {
  gossip: List<Clue> = [:about(4, :puts(:baker, :last)), :between(0, :copies, 1)]
  expect Puzzle.of(all_but_edie(gossip: gossip), comeback()) is none
}

test "gossip that the grid has no place for is refused, though it's true and would settle it" {
  total = HeadToHead { upper: :baker, lower: :squire, votes: 7 }
  expect Puzzle.of(all_but_edie(gossip: [total.clue()]), comeback()) is none
}

test "an election with a tie for who drops out is refused" {
  tied = samples.election("BSVG BSVG BSVG BSVG BSVG GSVB GSVB GSVB GSVB GSVB SGVB VGSB")
  gossip = List.filled_by(12, voter => Clue.about(voter, :exactly(tied[voter])))
  evidence = Evidence {
    sheet: sheet.written_for(tied, comeback_losers()),
    head_to_heads: [],
    gossip,
  }

  expect Puzzle.of(evidence, tied) is none
}
