// The clerk's tally sheet, after the goat has eaten some of it, and what can be worked out from it.
import ./ballot { Ballot, Candidate }
import ./clue { Clue, count_fitting }
import ./runoff { Losers, Round, elects_goat, round_count, votes }
import ./village { Ballots, voter_count }

pub type Votes = Int where 0 <= it <= voter_count

pub data Tally { round: Round, candidate: Candidate, votes: Votes }

pub fn Tally.clue(self) -> Clue { clue.tally(@round, @candidate, @votes) }

// The order of the losers can always be read, but only some of the numbers can.
pub data Sheet { losers: Losers, tallies: List<Tally> }

pub fn Sheet.describes(self, ballots: Ballots) -> Bool {
  elects_goat(ballots, @losers)
    and @tallies.all(
      tally => votes(ballots, @losers[..tally.round], tally.candidate) == tally.votes
    )
}

pub fn Sheet.is_standing(self, round: Round, candidate: Candidate) -> Bool {
  not @losers[..round].has(candidate)
}

pub fn Sheet.number(self, round: Round, candidate: Candidate) -> Votes? {
  claim if result is some(found) { @tallies.has(Tally { round, candidate, votes: found }) }
  claim (result is none)
    == every tally in @tallies { tally.round != round or tally.candidate != candidate }

  @tallies.first_where(tally => tally.round == round and tally.candidate == candidate)?.votes
}

spec fn Sheet.true_number(self, ballots: Ballots, round: Round, candidate: Candidate) -> Int {
  votes(ballots, @losers[..round], candidate)
}

spec fn Sheet.true_total(self, ballots: Ballots, round: Round) -> Int {
  @true_number(ballots, round, :baker)
    + @true_number(ballots, round, :squire)
    + @true_number(ballots, round, :vicar)
    + @true_number(ballots, round, :goat)
}

// A survivor has more than the round's loser, and no fewer than in the round before.
fn Sheet.at_least(self, round: Round, candidate: Candidate) -> Int {
  claim every ballots: Ballots {
    if @describes(ballots) { result <= @true_number(ballots, round, candidate) }
  }

  if not @is_standing(round, candidate) { return 0 }
  if @number(round, candidate) is some(known) { return known }
  loser = @losers[round]
  to_survive = if candidate == loser { 0 } else { (@number(round, loser) else 0) + 1 }
  before = if round == 0 { 0 } else { @number(round - 1, candidate) else 0 }
  max(to_survive, before)
}

// A survivor has no more than in the round after, and a loser has under an even share.
fn Sheet.at_most(self, round: Round, candidate: Candidate) -> Int {
  claim every ballots: Ballots {
    if @describes(ballots) { result >= @true_number(ballots, round, candidate) }
  }

  if not @is_standing(round, candidate) { return 0 }
  if @number(round, candidate) is some(known) { return known }
  if candidate == @losers[round] {
    prove every ballots: Ballots {
      if @describes(ballots) {
        (Candidate.all.size - round) * @true_number(ballots, round, candidate) < voter_count
      }
    } by {
      loser_has_under_a_share(ballots, @losers, round)
    }

    return voter_count / (Candidate.all.size - round) - 1
  }

  if round + 1 == round_count { return voter_count }
  @number(round + 1, candidate) else voter_count
}

proof fn loser_has_under_a_share(ballots: Ballots, losers: Losers, round: Round) {
  require elects_goat(ballots, losers)

  spec fewest = votes(ballots, losers[..round], losers[round])
  claim (Candidate.all.size - round) * fewest < voter_count by { cases round }

  runoff.every_ballot_counts_once(ballots, losers[..round])
}

// The only number that can go in a hole, if the limits on the round's numbers leave just one.
fn Sheet.only_fit(self, round: Round, candidate: Candidate) -> Votes? {
  claim every ballots: Ballots {
    if @describes(ballots) and result is some(fit) {
      fit == @true_number(ballots, round, candidate)
    }
  }

  prove every ballots: Ballots {
    if @describes(ballots) { @true_total(ballots, round) == voter_count }
  } by {
    runoff.every_ballot_counts_once(ballots, @losers[..round])
  }

  (least, most) = (@at_least(round, candidate), @at_most(round, candidate))
  rivals_least = Candidate.all.sum(anyone => @at_least(round, anyone)) - least
  rivals_most = Candidate.all.sum(anyone => @at_most(round, anyone)) - most
  low = max(least, voter_count - rivals_most)
  high = min(most, voter_count - rivals_least)
  if low == high { Votes.of(low) } else { none }
}

fn Sheet.next_mend(self) -> Tally? {
  claim every ballots: Ballots {
    if @describes(ballots) and result is some(tally) {
      tally.votes == @true_number(ballots, tally.round, tally.candidate)
    }
  }

  for round in 0..round_count {
    for candidate in Candidate.all {
      if not @is_standing(round, candidate) or @number(round, candidate) is not none { continue }
      if @only_fit(round, candidate) is some(fit) { return Tally { round, candidate, votes: fit } }
    }
  }

  none
}

// The sheet with each hole filled that can be, without looking at any ballot.
pub fn Sheet.mended(self) -> Sheet {
  claim result.losers == @losers
  claim every ballots: Ballots {
    if @describes(ballots) { result.describes(ballots) }
  }

  var sheet = self
  while sheet.next_mend() is some(tally) { sheet.tallies.push(tally) }
  sheet
}

// How many ballots moved to a candidate after a round, if both of their numbers are known.
fn Sheet.transfer(self, round: Round, candidate: Candidate) -> Clue? {
  claim every ballots: Ballots {
    if @describes(ballots) and result is some(moved) { moved.holds(ballots, @losers) }
  }

  if round + 1 == round_count or not @is_standing(round + 1, candidate) { return none }
  gain = (try @number(round + 1, candidate)) - (try @number(round, candidate))
  prove every ballots: Ballots {
    @true_number(ballots, round + 1, candidate) - @true_number(ballots, round, candidate)
      == count_fitting(ballots, :moves_to(round, candidate), @losers)
  } by {
    gain_is_what_moved(ballots, @losers, round, candidate)
  }

  some(:total(:village, :moves_to(round, candidate), gain))
}

proof fn gain_is_what_moved(ballots: [Ballot], losers: Losers, round: Round, survivor: Candidate) {
  require not losers[..round + 1].has(survivor)
  claim votes(ballots, losers[..round + 1], survivor) - votes(ballots, losers[..round], survivor)
    == count_fitting(ballots, :moves_to(round, survivor), losers)

  if ballots.size > 0 { gain_is_what_moved(ballots[1..], losers, round, survivor) }
}

// Each number as a clue, and then what the numbers say about the ballots that moved.
pub fn Sheet.clues(self) -> List<Clue> {
  claim every ballots: Ballots {
    if @describes(ballots) { result.all(found => found.holds(ballots, @losers)) }
  }

  @tallies.map(tally => tally.clue())
    + @tallies.filter_map(tally => @transfer(tally.round, tally.candidate))
}

// The whole sheet, as the clerk wrote it.
pub fn written_for(ballots: Ballots, losers: Losers) -> Sheet {
  var sheet = Sheet { losers, tallies: [] }
  for round in 0..round_count {
    for candidate in Candidate.all {
      if not sheet.is_standing(round, candidate) { continue }
      sheet.tallies.push(Tally {
        round,
        candidate,
        votes: votes(ballots, losers[..round], candidate),
      })
    }
  }

  sheet
}
