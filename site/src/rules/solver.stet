// Solves a puzzle as a person with a pencil would, and never guesses. It keeps in mind the gossip
// about each single voter, takes the other clues one at a time, and remembers no more of what they
// show than the grid has room to mark.
import ./ballot { Ballot, Rank, all_ballots }
import ./clue { Clue }
import ./evidence { Evidence }
import ./options { Options, allows, allows_for, narrow }
import ./runoff { Losers }
import ./village { Ballots, Voter, voter_count }

pub spec fn keeps_own_gossip(ballots: Ballots, clues: [Clue], losers: Losers) -> Bool {
  every clue in clues {
    if clue is :about(_, _) { clue.holds(ballots, losers) }
  }
}

// Applies each clue that's about just one voter.
pub fn with_own_gossip(take options: Options, clues: [Clue], losers: Losers) -> Options {
  claim every ballots: Ballots {
    if allows(old options, ballots) and clues.all(clue => clue.holds(ballots, losers)) {
      allows(result, ballots)
    }
  }

  // What's left of a row depends on no other row, and on no other kind of clue.
  claim every ballots: Ballots {
    every voter: Voter {
      if (old options)[voter].has(ballots[voter]) and keeps_own_gossip(ballots, clues, losers) {
        result[voter].has(ballots[voter])
      }
    }
  }

  for clue in clues {
    if clue is :about(voter, _) { options[voter] = narrow(options, voter, clue, losers) }
  }

  options
}

// The grid can only say that a candidate isn't at some rank. So a ballot that has been ruled out
// comes back if each of its places is also in one that was kept.
fn as_pencilled(before: [Ballot], kept: [Ballot]) -> List<Ballot> {
  claim every ballot in before {
    if kept.has(ballot) { result.has(ballot) }
  }

  before.filter(
    ballot => Rank.all.all(rank => kept.any(other => other.at(rank) == ballot.at(rank)))
  )
}

// The voter's options after the clue, if it gives the player something new to mark.
pub fn step(options: Options, voter: Voter, clue: Clue, losers: Losers) -> List<Ballot>? {
  claim every ballots: Ballots {
    if allows_for(options, voter, clue, ballots)
        and clue.holds(ballots, losers)
        and result is some(left) {
      left.has(ballots[voter])
    }
  }

  before = options[voter]
  if before.size <= 1 { return none }
  kept = narrow(options, voter, clue, losers)
  if kept.size == before.size { return none }
  after = as_pencilled(before, kept)
  if after.size < before.size { some(after) } else { none }
}

// Tries every clue on every voter, and returns whether anything was learned.
fn sweep(edit options: Options, clues: [Clue], losers: Losers) -> Bool {
  claim every ballots: Ballots {
    if allows(old options, ballots) and clues.all(clue => clue.holds(ballots, losers)) {
      allows(options, ballots)
    }
  }

  var has_learned = false
  for clue in clues {
    if clue is :about(_, _) { continue }
    for voter in clue.voters() {
      options[voter] = step(options, voter, clue, losers) else continue
      has_learned = true
    }
  }

  has_learned
}

// The options that are left when there's nothing more to learn.
pub fn deduce(evidence: Evidence) -> Options {
  claim every ballots: Ballots {
    if evidence.describes(ballots) { allows(result, ballots) }
  }

  (clues, losers) = (evidence.clues(), evidence.sheet.losers)

  // Nothing is ruled out to begin with.
  prove every paper: Ballot { all_ballots.has(paper) } by { ballot.is_listed(paper) }
  var options: Options = with_own_gossip(List.filled(voter_count, all_ballots), clues, losers)
  while sweep(edit options, clues, losers) {}
  options
}

// Whether the evidence leads to these ballots, with no guessing.
pub fn leads_to(evidence: Evidence, answer: Ballots) -> Bool {
  claim every other: Ballots {
    if result and evidence.describes(other) { other == answer }
  }

  options = deduce(evidence)
  for voter, choices in options {
    if choices.size != 1 or choices[0] != answer[voter] { return false }
  }

  true
}
