// Makes up an election and its clues. Nothing here has to be trusted, since `Puzzle.of` checks it.
import random { Rng }
import ./ballot { Ballot, Candidate, all_ballots }
import ./clue { Clue, count_fitting }
import ./evidence { Evidence, HeadToHead }
import ./level { Level, Topic }
import ./names { loser_faces }
import ./puzzle { Puzzle }
import ./rumors
import ./runoff { Losers, round_count, votes }
import ./sheet { Sheet }
import ./solver { Doubts }
import ./village { Ballots, Group, houses_per_lane, voter_count }

// The same level and number always give the same puzzle, so a link can name one.
pub fn make(level: Level, number: Int) -> Puzzle {
  var rng = random.stream(number, Int(level))
  loop {
    (ballots, losers) = hold_election(edit rng, level)
    var evidence = Evidence {
      sheet: nibbled_sheet(edit rng, level, ballots, losers),
      head_to_heads: pick_head_to_heads(edit rng, level, ballots, losers),
      gossip: [],
    }

    // Gossip is gathered to settle the ballots, and that might leave an eaten name open.
    if gather_gossip(edit rng, edit evidence, level, ballots, losers).orders.size > 1 { continue }
    drop_spare_gossip(edit evidence, ballots, losers)
    return Puzzle.of(evidence, ballots, losers)
      else panic("the setter's clues don't lead to its ballots")
  }
}

// Holds elections until the goat wins one that suits the level. Any with a tie is thrown away.
fn hold_election(edit rng: Rng, level: Level) -> (Ballots, Losers) {
  loop {
    ballots = cast_ballots(edit rng)
    losers = Losers.of(runoff.dropouts(ballots)) else continue
    if losers.has(:goat) or votes(ballots, [], losers[0]) == 0 { continue }

    // Left to chance, the goat would lead two ravenous counts in three from the start.
    suits = if level.eats_names {
      not goat_leads(ballots) or rng.chance(0.5)
    } else {
      is_upset(ballots, losers)
    }

    if suits { return (ballots, losers) }
  }
}

fn goat_leads(ballots: Ballots) -> Bool {
  loser_faces.all(rival => votes(ballots, [], rival) < votes(ballots, [], :goat))
}

// The runner-up leads the goat until the last round.
fn is_upset(ballots: Ballots, losers: Losers) -> Bool {
  [0, 1].all(
    round => votes(ballots, losers[..round], :goat) < votes(ballots, losers[..round], losers[2])
  )
}

// Some villagers take their lead from a neighbor, which gives the gossips more to talk about.
fn cast_ballots(edit rng: Rng) -> Ballots {
  var ballots = List<Ballot>()
  for voter in 0..voter_count {
    house = voter % houses_per_lane
    if house > 0 and rng.chance(0.3) {
      lead = ballots[voter - 1 - rng.below(house)]
      link = rumors.close_links[rng.below(rumors.close_links.size)]
      ballots.append(all_ballots.filter(ballot => link.fits(ballot, lead)))
    } else {
      ballots.push(all_ballots[rng.below(all_ballots.size)])
    }
  }

  ballots
}

fn nibbled_sheet(edit rng: Rng, level: Level, ballots: Ballots, losers: Losers) -> Sheet {
  var eaten = sheet.written_for(ballots, losers, eats_names: level.eats_names)
  for _ in 0..level.holes { _ = eaten.tallies.remove(rng.below(eaten.tallies.size)) }
  eaten
}

// Named finalists are never paired, since that would only repeat the last round. Where the names
// are eaten they may be, or the pairs that are chosen would tell who wasn't the runner-up.
fn pick_head_to_heads(
  edit rng: Rng,
  level: Level,
  ballots: Ballots,
  losers: Losers,
) -> List<HeadToHead> {
  var pairs = List<HeadToHead>()
  for upper in Candidate.all {
    for lower in Candidate.all[Int(upper) + 1..] {
      if not level.eats_names and upper == losers[2] and lower == :goat { continue }
      pairs.push(HeadToHead {
        upper,
        lower,
        votes: count_fitting(ballots, :prefers(upper, lower), losers),
      })
    }
  }

  rng.sample(pairs, level.head_to_heads)
}

// Adds gossip about voters who are still in doubt until nobody is. A rumor is only kept if it
// helps. Returns what's left open.
fn gather_gossip(
  edit rng: Rng,
  edit evidence: Evidence,
  level: Level,
  ballots: Ballots,
  losers: Losers,
) -> Doubts {
  weights = Topic.all.map(topic => topic.weight(level))
  var left = solver.deduce(evidence)
  loop {
    in_doubt = Group.village.voters().filter(voter => left.options[voter].size > 1)
    voter = rng.choice(in_doubt) else return left
    topic = Topic.all[rng.weighted(weights) else panic("a level has no topics")]
    rumor = rng.choice(rumors.about(voter, topic, ballots, losers)) else continue
    evidence.gossip.push(rumor)
    narrowed = solver.deduce(evidence)
    if doubt(narrowed) < doubt(left) { left = narrowed } else { _ = evidence.gossip.pop() }
  }
}

fn doubt(left: Doubts) -> Int { left.options.sum(choices => choices.size) + left.orders.size }

// Takes out each rumor that the puzzle can do without, which leaves more for the tallies to do.
fn drop_spare_gossip(edit evidence: Evidence, ballots: Ballots, losers: Losers) {
  for index in reverse 0..evidence.gossip.size {
    rumor = evidence.gossip.remove(index)
    if not solver.leads_to(evidence, ballots, losers) { evidence.gossip.insert(index, rumor) }
  }
}
