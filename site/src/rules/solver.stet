// Solves a puzzle as a person with a pencil would, and never guesses. It keeps in mind the gossip
// about each single voter, takes the other clues one at a time, and remembers no more of what they
// show than the grid has room to mark. While names are missing, it goes by what's true in every
// order that's still open.
import ./ballot { Ballot, Candidate, Rank, all_ballots }
import ./clue { Clue, HabitClue }
import ./evidence { Evidence }
import ./names { NameMark, losers_in }
import ./options { Options, allows, allows_for, allows_voters, narrow, refutes }
import ./runoff { Losers, Round, round_count }
import ./village { Ballots, Voter, voter_count }

pub spec fn keeps_own_gossip(ballots: Ballots, clues: [Clue], losers: Losers) -> Bool {
  every clue in clues {
    if clue is :about(_, _) { clue.holds(ballots, losers) }
  }
}

// Applies each clue that's about just one voter.
pub fn with_own_gossip(take options: Options, clues: [Clue], orders: [Losers]) -> Options {
  claim every ballots: Ballots, losers: Losers {
    if allows(old options, ballots)
        and orders.has(losers)
        and clues.all(clue => clue.holds(ballots, losers)) {
      allows(result, ballots)
    }
  }

  // What's left of a row depends on no other row, and on no other kind of clue.
  claim every ballots: Ballots, losers: Losers {
    every voter: Voter {
      if (old options)[voter].has(ballots[voter])
          and orders.has(losers)
          and keeps_own_gossip(ballots, clues, losers) {
        result[voter].has(ballots[voter])
      }
    }
  }

  for clue in clues {
    if clue is :about(voter, _) { options[voter] = narrow(options, voter, clue, orders) }
  }

  options
}

// The grid can only say that a candidate isn't at some rank. So a ballot that has been ruled out
// comes back if each of its places is also in one that was kept.
fn as_pencilled(before: [Ballot], kept: [Ballot]) -> List<Ballot> {
  claim every ballot in before {
    if kept.has(ballot) { result.has(ballot) }
  }

  before.filter(
    ballot => Rank.all.all(rank => kept.any(other => other.at(rank) == ballot.at(rank)))
  )
}

// The voter's options after the clue, if it gives the player something new to mark.
pub fn step(options: Options, voter: Voter, clue: Clue, orders: [Losers]) -> List<Ballot>? {
  claim every ballots: Ballots, losers: Losers {
    if allows_for(options, voter, clue, ballots)
        and orders.has(losers)
        and clue.holds(ballots, losers)
        and result is some(left) {
      left.has(ballots[voter])
    }
  }

  before = options[voter]
  if before.size <= 1 { return none }
  kept = narrow(options, voter, clue, orders)
  if kept.size == before.size { return none }
  after = as_pencilled(before, kept)
  if after.size < before.size { some(after) } else { none }
}

// Tries every clue on every voter, and returns whether anything was learned.
fn sweep(edit options: Options, clues: [Clue], orders: [Losers]) -> Bool {
  claim every ballots: Ballots, losers: Losers {
    if allows(old options, ballots)
        and orders.has(losers)
        and clues.all(clue => clue.holds(ballots, losers)) {
      allows(options, ballots)
    }
  }

  var has_learned = false
  for clue in clues {
    if clue is :about(_, _) { continue }
    for voter in clue.voters() {
      options[voter] = step(options, voter, clue, orders) else continue
      has_learned = true
    }
  }

  has_learned
}

// The orders that are left if the candidate went out in this round.
pub fn supposing(orders: [Losers], round: Round, candidate: Candidate) -> List<Losers> {
  orders.filter(losers => losers[round] == candidate)
}

// A name that's still open, and that the clue shows to be wrong.
pub fn name_step(options: Options, given: HabitClue, orders: [Losers]) -> NameMark? {
  claim if result is some(cross) {
    cross.tool == :cross and any losers in orders { not cross.fits(losers) }
  }

  // The true order is never crossed out.
  claim every ballots: Ballots {
    every losers in orders {
      if allows_voters(options, given.clue(), ballots)
          and given.clue().holds(ballots, losers)
          and result is some(cross) {
        cross.fits(losers)
      }
    }
  }

  for round in 0..round_count {
    left = losers_in(orders, round)
    if left.size <= 1 { continue }
    for candidate in left {
      if refutes(options, given, supposing(orders, round, candidate)) {
        return NameMark { tool: :cross, round, candidate }
      }
    }
  }

  none
}

// The ballots that each voter may have cast, and the orders in which the losers may have gone out.
pub data Doubts { options: Options, orders: List<Losers> }

// What's left when there's nothing more to learn.
pub fn deduce(evidence: Evidence) -> Doubts {
  claim every ballots: Ballots, losers: Losers {
    if evidence.describes(ballots, losers) {
      allows(result.options, ballots) and result.orders.has(losers)
    }
  }

  clues = evidence.clues()

  // Nothing is ruled out to begin with.
  prove every paper: Ballot { all_ballots.has(paper) } by { ballot.is_listed(paper) }
  var options: Options = List.filled(voter_count, all_ballots), orders = evidence.sheet.orders()
  loop {
    // No answer that fits the evidence is ever ruled out.
    invariant every ballots: Ballots, losers: Losers {
      if evidence.describes(ballots, losers) { allows(options, ballots) and orders.has(losers) }
    }

    // Gossip about the count says more once a name has been ruled out.
    options = with_own_gossip(options, clues, orders)
    while sweep(edit options, clues, orders) {}
    cross = first_name_step(options, clues, orders) else return Doubts { options, orders }
    orders.retain(losers => cross.fits(losers))
  }
}

fn first_name_step(options: Options, clues: [Clue], orders: [Losers]) -> NameMark? {
  for clue in clues {
    given = HabitClue.of(clue) else continue
    if name_step(options, given, orders) is some(cross) { return cross }
  }

  none
}

// Whether the evidence leads to these ballots and this order, with no guessing.
pub fn leads_to(evidence: Evidence, answer: Ballots, losers: Losers) -> Bool {
  claim every other: Ballots, order: Losers {
    if result and evidence.describes(other, order) { other == answer and order == losers }
  }

  left = deduce(evidence)
  for voter, choices in left.options {
    if choices.size != 1 or choices[0] != answer[voter] { return false }
  }

  left.orders == [losers]
}
