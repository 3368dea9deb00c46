// The clerk's tally sheet, after the goat has eaten some of it, and what can be worked out from it.
import ./ballot { Ballot, Candidate }
import ./clue { Clue, count_fitting }
import ./fate { Fate, out_in }
import ./runoff { Losers, Round, all_orders, elects_goat, round_count, votes }
import ./village { Ballots, voter_count }

pub type Votes = Int where 0 <= it <= voter_count

pub data Tally { round: Round, fate: Fate, votes: Votes }

pub fn Tally.clue(self) -> Clue { clue.tally(@round, @fate, @votes) }

// Only some of the numbers can be read. If the names have been eaten too, nothing here tells them.
pub data Sheet { printed_losers: Losers?, tallies: List<Tally> }

pub fn Sheet.has_eaten_names(self) -> Bool { @printed_losers is none }

// The orders in which the losers may have gone out, for all that the sheet says.
pub fn Sheet.orders(self) -> List<Losers> {
  if @printed_losers is some(given) { [given] } else { all_orders }
}

pub fn row_votes(ballots: [Ballot], losers: Losers, round: Round, fate: Fate) -> Int {
  votes(ballots, losers[..round], fate.holder(losers))
}

pub fn Sheet.describes(self, ballots: Ballots, losers: Losers) -> Bool {
  claim if result { @orders().has(losers) }

  (@has_eaten_names() or @printed_losers == losers)
    and elects_goat(ballots, losers)
    and @tallies.all(tally => row_votes(ballots, losers, tally.round, tally.fate) == tally.votes)
}

// The rows from top to bottom. That's the candidates' own order, if there are names to go by.
pub fn Sheet.rows(self) -> List<Fate> {
  claim every fate: Fate { result.has(fate) }

  given = @printed_losers else return Fate.all.list()
  Fate.all.sorted_by(row => Int(row.holder(given)))
}

pub fn Sheet.number(self, round: Round, fate: Fate) -> Votes? {
  claim if result is some(found) { @tallies.has(Tally { round, fate, votes: found }) }
  claim (result is none) == every tally in @tallies { tally.round != round or tally.fate != fate }

  @tallies.first_where(tally => tally.round == round and tally.fate == fate)?.votes
}

// Each round's rows add up to twelve, and a row has nothing once it's out.
pub proof fn rows_hold_every_vote(ballots: Ballots, losers: Losers, round: Round) {
  require elects_goat(ballots, losers)
  claim row_votes(ballots, losers, round, :first_out)
      + row_votes(ballots, losers, round, :second_out)
      + row_votes(ballots, losers, round, :runner_up)
      + row_votes(ballots, losers, round, :goat)
    == voter_count
  claim every fate: Fate {
    fate.is_standing(round) or row_votes(ballots, losers, round, fate) == 0
  }

  runoff.every_ballot_counts_once(ballots, losers[..round])
}

// A survivor has more than the round's loser, and no fewer than in the round before.
fn Sheet.at_least(self, round: Round, fate: Fate) -> Int {
  claim every ballots: Ballots, losers: Losers {
    if @describes(ballots, losers) { result <= row_votes(ballots, losers, round, fate) }
  }

  if not fate.is_standing(round) { return 0 }
  if @number(round, fate) is some(known) { return known }
  loser = out_in(round)
  to_survive = if fate == loser { 0 } else { (@number(round, loser) else 0) + 1 }
  before = if round == 0 { 0 } else { @number(round - 1, fate) else 0 }
  max(to_survive, before)
}

// A survivor has no more than in the round after, and a loser has under an even share.
fn Sheet.at_most(self, round: Round, fate: Fate) -> Int {
  claim every ballots: Ballots, losers: Losers {
    if @describes(ballots, losers) { result >= row_votes(ballots, losers, round, fate) }
  }

  if not fate.is_standing(round) { return 0 }
  if @number(round, fate) is some(known) { return known }
  if fate == out_in(round) {
    prove every ballots: Ballots, losers: Losers {
      if @describes(ballots, losers) {
        (Candidate.all.size - round) * row_votes(ballots, losers, round, fate) < voter_count
      }
    } by {
      loser_has_under_a_share(ballots, losers, round)
    }

    return voter_count / (Candidate.all.size - round) - 1
  }

  if round + 1 == round_count { return voter_count }
  @number(round + 1, fate) else voter_count
}

proof fn loser_has_under_a_share(ballots: Ballots, losers: Losers, round: Round) {
  require elects_goat(ballots, losers)

  spec fewest = votes(ballots, losers[..round], losers[round])
  claim (Candidate.all.size - round) * fewest < voter_count by { cases round }

  runoff.every_ballot_counts_once(ballots, losers[..round])
}

// The only number that can go in a hole, if the limits on the round's numbers leave just one.
fn Sheet.only_fit(self, round: Round, fate: Fate) -> Votes? {
  claim every ballots: Ballots, losers: Losers {
    if @describes(ballots, losers) and result is some(fit) {
      fit == row_votes(ballots, losers, round, fate)
    }
  } by {
    rows_hold_every_vote(ballots, losers, round)
  }

  (least, most) = (@at_least(round, fate), @at_most(round, fate))
  rivals_least = Fate.all.sum(anyone => @at_least(round, anyone)) - least
  rivals_most = Fate.all.sum(anyone => @at_most(round, anyone)) - most
  low = max(least, voter_count - rivals_most)
  high = min(most, voter_count - rivals_least)
  if low == high { Votes.of(low) } else { none }
}

fn Sheet.next_mend(self) -> Tally? {
  claim every ballots: Ballots, losers: Losers {
    if @describes(ballots, losers) and result is some(tally) {
      tally.votes == row_votes(ballots, losers, tally.round, tally.fate)
    }
  }

  for round in 0..round_count {
    for fate in @rows() {
      if not fate.is_standing(round) or @number(round, fate) is not none { continue }
      if @only_fit(round, fate) is some(fit) { return Tally { round, fate, votes: fit } }
    }
  }

  none
}

// The sheet with each hole filled that can be, without looking at any ballot.
pub fn Sheet.mended(self) -> Sheet {
  claim result.printed_losers == @printed_losers
  claim every ballots: Ballots, losers: Losers {
    if @describes(ballots, losers) { result.describes(ballots, losers) }
  }

  var sheet = self
  while sheet.next_mend() is some(tally) { sheet.tallies.push(tally) }
  sheet
}

// How many ballots moved to a row after a round, if both of its numbers are known.
fn Sheet.transfer(self, round: Round, fate: Fate) -> Clue? {
  claim every ballots: Ballots, losers: Losers {
    if @describes(ballots, losers) and result is some(moved) { moved.holds(ballots, losers) }
  }

  if round + 1 == round_count or not fate.is_standing(round + 1) { return none }
  gain = (try @number(round + 1, fate)) - (try @number(round, fate))
  prove every ballots: Ballots, losers: Losers {
    if @describes(ballots, losers) {
      row_votes(ballots, losers, round + 1, fate) - row_votes(ballots, losers, round, fate)
        == count_fitting(ballots, :moves_to_row(round, fate), losers)
    }
  } by {
    gain_is_what_moved(ballots, losers, round, fate)
  }

  some(:total(:village, :moves_to_row(round, fate), gain))
}

proof fn gain_is_what_moved(ballots: [Ballot], losers: Losers, round: Round, fate: Fate) {
  spec survivor = fate.holder(losers)

  require not losers[..round + 1].has(survivor)

  claim votes(ballots, losers[..round + 1], survivor) - votes(ballots, losers[..round], survivor)
    == count_fitting(ballots, :moves_to_row(round, fate), losers)

  if ballots.size > 0 { gain_is_what_moved(ballots[1..], losers, round, fate) }
}

// Each number as a clue, and then what the numbers say about the ballots that moved.
pub fn Sheet.clues(self) -> List<Clue> {
  claim every ballots: Ballots, losers: Losers {
    if @describes(ballots, losers) { result.all(found => found.holds(ballots, losers)) }
  }

  @tallies.map(tally => tally.clue())
    + @tallies.filter_map(tally => @transfer(tally.round, tally.fate))
}

// The whole sheet, as the clerk wrote it, with or without the names.
pub fn written_for(ballots: Ballots, losers: Losers, eats_names: Bool = false) -> Sheet {
  printed_losers = if eats_names { none } else { some(losers) }
  var sheet = Sheet { printed_losers, tallies: [] }
  for round in 0..round_count {
    for fate in sheet.rows() {
      if not fate.is_standing(round) { continue }
      sheet.tallies.push(Tally { round, fate, votes: row_votes(ballots, losers, round, fate) })
    }
  }

  sheet
}
