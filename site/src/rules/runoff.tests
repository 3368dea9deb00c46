import ./ballot { all_ballots }
import ./samples { comeback, election }

fn tallies(ballots: [Ballot], gone: [Candidate]) -> List<Int> {
  Candidate.all.map(candidate => votes(ballots, gone, candidate))
}

test "the goat comes from behind" {
  expect tallies(comeback(), []) == [5, 3, 1, 3]
  expect tallies(comeback(), [:vicar]) == [5, 3, 0, 4]
  expect tallies(comeback(), [:vicar, :squire]) == [5, 0, 0, 7]
  expect dropouts(comeback()) == [:vicar, :squire, :baker]
  expect elects_goat(comeback(), [:vicar, :squire, :baker])
  expect not elects_goat(comeback(), [:squire, :vicar, :baker])
}

test "the count stops at a tie for last place, in any round" {
  first = election("BSVG BSVG BSVG BSVG BSVG GSVB GSVB GSVB GSVB GSVB SGVB VGSB")
  second = election("BSVG BSVG BSVG BSVG BSVG BSVG GSVB GSVB GSVB SGVB SGVB VSGB")
  third = election("BSVG BSVG BSVG BSVG BSVG BSVG GSVB GSVB GSVB SGVB SGVB VGSB")
  expect dropouts(first) == []
  expect dropouts(second) == [:vicar]
  expect dropouts(third) == [:vicar, :squire]
  expect not elects_goat(third, [:vicar, :squire, :baker])
}

test "a tie for first place stops nothing, and a candidate can drop out with no votes" {
  ballots = election("BSVG BSVG BSVG BSVG BSVG GSVB GSVB GSVB GSVB GSVB SBVG SBVG")
  expect dropouts(ballots) == [:vicar, :squire, :goat]
  expect not elects_goat(ballots, [:vicar, :squire, :goat])
}

// Counts as a clerk would, by striking each loser off every paper and reading the top names.
fn count_by_hand(ballots: [Ballot]) -> List<Candidate> {
  var papers: List<List<Candidate>> = ballots.map(it => [it.first, it.second, it.third, it.last])
  var struck = List<Candidate>()
  while papers[0].size > 1 {
    piles = papers[0].map(name => (papers.count(paper => paper[0] == name), name))
    ranked = piles.sorted_by(pile => pile.0)
    if ranked[0].0 == ranked[1].0 { break }
    struck.push(ranked[0].1)
    for edit paper in papers { paper.retain(name => name != ranked[0].1) }
  }

  struck
}

test "the count agrees with a clerk's" (picks: [u8; 12]) {
  ballots = picks.map(pick => all_ballots[Int(pick) % 24])
  expect dropouts(ballots) == count_by_hand(ballots)
}
