import ./samples

expect all_ballots.size == 24 and Set.of(all_ballots).size == 24

test "a ballot says where each candidate is" {
  ballot = samples.ballot("VGBS")
  expect Rank.all.map(rank => ballot.at(rank)) == [:vicar, :goat, :baker, :squire]
  expect Candidate.all.map(candidate => ballot.depth(candidate)) == [2, 3, 0, 1]
  expect ballot.prefers(:goat, :squire) and not ballot.prefers(:goat, :vicar)
}
