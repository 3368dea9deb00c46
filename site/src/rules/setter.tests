import ./samples

test "there's a puzzle for any level and number, and the goat comes from behind in it" (
  level: Level,
  number: u32,
) {
  set_time_limit(120s)
  made = make(level, number)
  losers = made.losers()
  expect runoff.dropouts(made.answer) == losers and not losers.has(:goat)
  expect votes(made.answer, losers[..1], :goat) < votes(made.answer, losers[..1], losers[2])
  expect made.evidence.sheet.tallies.size == 9 - level.holes
  expect made.evidence.head_to_heads.size == level.head_to_heads
}

test "the solver needs every piece of gossip" {
  made = make(each(Level.all), each(1, 2))
  for index in 0..made.evidence.gossip.size {
    var fewer = copy made.evidence
    _ = fewer.gossip.remove(index)
    expect not solver.leads_to(fewer, made.answer)
  }
}

test "the gossip isn't enough without the numbers" {
  made = make(each(Level.all), each(1..=10))
  blank = Sheet { losers: made.losers(), tallies: [] }
  expect not solver.leads_to(
    Evidence { sheet: blank, head_to_heads: [], gossip: made.evidence.gossip },
    made.answer,
  )
}

test "every rumor that's offered is true" (topic: Topic, voter: village.Voter) {
  (ballots, losers) = (samples.comeback(), samples.comeback_losers())
  expect rumors.about(voter, topic, ballots, losers).all(rumor => rumor.holds(ballots, losers))
}

// Links and saved marks name a puzzle only by its level and number. If this fails, the setter has
// changed what those mean, and game.stet needs a new key to save under.
test "each level's first puzzle stays the same" {
  firsts = Level.all.map(level => make(level, 1))
  expect firsts.map(made => made.answer.map(samples.initials).join(" ")) == [
    "VGSB VGSB VSGB GVBS BSVG GSVB BSVG SBGV GVSB BGSV SGVB BVGS",
    "BGVS BGSV GSVB SVGB VGSB GSVB SGBV GSVB BVSG BVSG SGBV VBGS",
    "GSVB GSBV VBGS VBGS SGBV SGVB SGVB GVBS VGBS VGSB VBGS BGVS",
  ]
  expect firsts.map(made => made.evidence.gossip.size) == [12, 16, 11]
}
