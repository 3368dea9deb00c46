import ./clue { Clue }
import ./evidence { HeadToHead }
import ./names
import ./samples { all_but_edie, comeback, comeback_losers }
import ./sheet

test "the tallies fix the choices that the count reaches, and leave the lower ones open" {
  expect samples.spell(solver.deduce(all_but_edie()).options[4]) == "VGBS VGSB"
  expect Puzzle.of(all_but_edie(), comeback(), comeback_losers()) is none
}

test "gossip or a head-to-head total can fix the lower choices" {
  total = HeadToHead { upper: :baker, lower: :squire, votes: 7 }
  expect Puzzle.of(
    all_but_edie(gossip: [:about(4, :puts(:baker, :last))]),
    comeback(),
    comeback_losers(),
  ) is not none
  expect Puzzle.of(all_but_edie(head_to_heads: [total]), comeback(), comeback_losers()) is not none
}

test "a false clue is refused, even where the rest would lead to the answer" {
  gossip: List<Clue> = [:about(4, :puts(:baker, :last)), :between(0, :copies, 1)]
  expect Puzzle.of(all_but_edie(gossip: gossip), comeback(), comeback_losers()) is none
}

test "gossip that the grid has no place for is refused, though it's true and would settle it" {
  total = HeadToHead { upper: :baker, lower: :squire, votes: 7 }
  expect Puzzle.of(all_but_edie(gossip: [total.clue()]), comeback(), comeback_losers()) is none
}

test "an election with a tie for who drops out is refused" {
  tied = samples.election("BSVG BSVG BSVG BSVG BSVG GSVB GSVB GSVB GSVB GSVB SGVB VGSB")
  gossip = List.filled_by(12, voter => Clue.about(voter, :exactly(tied[voter])))
  evidence = Evidence {
    sheet: sheet.written_for(tied, comeback_losers()),
    head_to_heads: [],
    gossip,
  }

  expect Puzzle.of(evidence, tied, comeback_losers()) is none
}

fn without_names(given: Evidence, tallies: List<sheet.Tally>) -> Evidence {
  Evidence { ..given, sheet: sheet.Sheet { printed_losers: none, tallies } }
}

test "the numbers can settle the names, and no other order is accepted" {
  named = all_but_edie(gossip: [:about(4, :exactly(comeback()[4]))])
  eaten = without_names(named, named.sheet.tallies)
  expect solver.deduce(eaten).orders == [comeback_losers()]
  expect runoff.all_orders.filter(losers => Puzzle.of(eaten, comeback(), losers) is not none)
    == [comeback_losers()]
}

test "gossip about the count rules out a name, and a sheet that leaves names open is refused" {
  eaten = without_names(all_but_edie(gossip: [:about(0, :counts_for(1, :baker))]), [])
  expect names.losers_in(solver.deduce(eaten).orders, 0) == [:squire, :vicar]
  expect Puzzle.of(eaten, comeback(), comeback_losers()) is none
}
