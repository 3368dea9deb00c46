import ./samples

test "a hint gives no mark that its others imply" {
  choices = ballot.all_ballots
  advice = advise(0, choices, [samples.ballot("VGSB")])
  expect advice.map(one => "{one.mark.tool.name} {one.mark.candidate.name} {one.mark.rank.name}")
    == ["place vicar first", "place goat second", "place squire third"]
  expect advise(0, choices, choices).is_empty()
}
