// The count. In each round, whoever has the fewest votes drops out, and their ballots move on.
import ./ballot { Ballot, Candidate }

pub const round_count = 3

// Rounds are numbered from 0, so a round's number is how many candidates have gone before it.
pub type Round = Int where 0 <= it < round_count

// Whose pile the ballot is in, once the candidates in `gone` have dropped out.
pub fn pile_of(ballot: Ballot, gone: [Candidate]) -> Candidate {
  claim if gone.size <= round_count { not gone.has(result) }
  claim every other: Candidate {
    if ballot.prefers(other, result) { gone.has(other) }
  }

  if not gone.has(ballot.first) { return ballot.first }
  if not gone.has(ballot.second) { return ballot.second }
  if not gone.has(ballot.third) { return ballot.third }
  ballot.last
}

pub fn votes(ballots: [Ballot], gone: [Candidate], candidate: Candidate) -> Int {
  ballots.count(ballot => pile_of(ballot, gone) == candidate)
}

// Whether the candidate is still in, and has strictly fewer votes than everyone else who is.
pub fn is_weakest(ballots: [Ballot], gone: [Candidate], candidate: Candidate) -> Bool {
  // Whoever is put out, nobody who stays has as few votes.
  claim every rival: Candidate {
    if result and rival != candidate and not gone.has(rival) {
      votes(ballots, gone, rival) > votes(ballots, gone, candidate)
    }
  }

  not gone.has(candidate)
    and Candidate.all.all(
      rival => rival == candidate
        or gone.has(rival)
        or votes(ballots, gone, candidate) < votes(ballots, gone, rival)
    )
}

// Whether two who are still in have the same votes, and nobody who's still in has fewer.
pub spec fn is_tied(ballots: [Ballot], gone: [Candidate]) -> Bool {
  any one: Candidate {
    any other: Candidate {
      one != other and has_fewest(ballots, gone, one) and has_fewest(ballots, gone, other)
    }
  }
}

spec fn has_fewest(ballots: [Ballot], gone: [Candidate], candidate: Candidate) -> Bool {
  not gone.has(candidate) and every rival: Candidate {
    gone.has(rival) or votes(ballots, gone, candidate) <= votes(ballots, gone, rival)
  }
}

// Who drops out, in order. The count stops at a tie for last place, so the list is then short.
pub fn dropouts(ballots: [Ballot]) -> List<Candidate> {
  claim result.size <= round_count
  claim every round, loser in result { is_weakest(ballots, result[..round], loser) }
  claim result.size == round_count
    or every candidate: Candidate { not is_weakest(ballots, result, candidate) }

  // However `is_weakest` is written, the count only stalls at a real tie, and never goes past one.
  claim result.size == round_count or is_tied(ballots, result)
  claim every round in 0..result.size { not is_tied(ballots, result[..round]) }

  var gone = List<Candidate>()
  while gone.size < round_count {
    loser = Candidate.all.first_where(candidate => is_weakest(ballots, gone, candidate)) else break
    gone.push(loser)
  }

  gone
}

// The three who lose, in the order that they drop out.
pub type Losers = List<Candidate> where it.size == round_count

pub const all_orders: List<Losers> = [
  [:baker, :squire, :vicar], [:baker, :vicar, :squire],
  [:squire, :baker, :vicar], [:squire, :vicar, :baker],
  [:vicar, :baker, :squire], [:vicar, :squire, :baker],
]

// Whether the count has no tie, and puts out these three and so elects the goat.
pub fn elects_goat(ballots: [Ballot], losers: Losers) -> Bool {
  not losers.has(:goat)
    and is_weakest(ballots, losers[..0], losers[0])
    and is_weakest(ballots, losers[..1], losers[1])
    and is_weakest(ballots, losers[..2], losers[2])
}

// There's no seventh way for the goat to win.
pub proof fn order_is_listed(ballots: [Ballot], losers: Losers) {
  claim if elects_goat(ballots, losers) { all_orders.has(losers) }
}

// The setter's test of an election agrees with the count that the player watches.
pub proof fn count_elects_goat(ballots: [Ballot], losers: Losers) {
  claim elects_goat(ballots, losers) == (dropouts(ballots) == losers and not losers.has(:goat))

  // A round has only one weakest candidate, so the two lists agree a round at a time.
  if elects_goat(ballots, losers) {
    counted = dropouts(ballots)
    prove counted[..0] == losers[..0]
    prove counted.size >= 1 and counted[0] == losers[0]
    prove counted[..1] == losers[..1]
    prove counted.size >= 2 and counted[1] == losers[1]
    prove counted[..2] == losers[..2]
    prove counted.size == 3 and counted[2] == losers[2]
  }
}

// Whoever outlasts the other three had more than half of the votes in the last round.
pub proof fn survivor_has_a_majority(ballots: [Ballot], losers: Losers, winner: Candidate) {
  require not losers.has(winner)
  require every round, loser in losers { is_weakest(ballots, losers[..round], loser) }
  claim 2 * votes(ballots, losers[..2], winner) > ballots.size

  every_ballot_counts_once(ballots, losers[..2])
  prove losers[0] != losers[1] and losers[0] != losers[2] and losers[1] != losers[2]
  prove votes(ballots, losers[..2], losers[2]) < votes(ballots, losers[..2], winner)
}

// No vote is lost or counted twice, and nobody who has dropped out gets one.
pub proof fn every_ballot_counts_once(ballots: [Ballot], gone: [Candidate]) {
  claim votes(ballots, gone, :baker)
      + votes(ballots, gone, :squire)
      + votes(ballots, gone, :vicar)
      + votes(ballots, gone, :goat)
    == ballots.size
  claim if gone.size <= round_count {
    every loser in gone { votes(ballots, gone, loser) == 0 }
  }
}

// A ballot is never taken from a candidate who's still in.
pub proof fn ballot_stays_with_survivor(ballot: Ballot, gone: [Candidate], loser: Candidate) {
  require gone.size < round_count
  claim if pile_of(ballot, gone) != loser {
    pile_of(ballot, gone + [loser]) == pile_of(ballot, gone)
  }
}
