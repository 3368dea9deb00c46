// A puzzle that's fit to be played. There's no other way to make one than `Puzzle.of`.
import ./ballot { Ballot, Candidate }
import ./clue { Clue }
import ./evidence { Evidence, Spot, spot_of }
import ./fate { Fate }
import ./runoff { Losers, Round, dropouts, elects_goat }
import ./sheet { row_votes }
import ./solver
import ./village { Ballots, voter_count }

pub type Puzzle { pub readonly evidence: Evidence, pub readonly answer: Ballots }
  // The goat wins, and there's never a tie for who drops out.
  claim elects_goat(@answer, @evidence.sheet.losers)
  // When the answer is counted, the losers drop out in the order that's on the sheet.
  claim dropouts(@answer) == @evidence.sheet.losers and not @evidence.sheet.losers.has(:goat)
  // Every number and every piece of gossip is true.
  claim @evidence.describes(@answer)
  // No other ballots fit them, even in a lower choice that the count never reaches.
  claim every other: Ballots {
    if @evidence.describes(other) { other == @answer }
  }
  // The grid has a place for every rumor.
  claim every rumor in @evidence.gossip { spot_of(rumor) is not none }

pub fn Puzzle.of(evidence: Evidence, answer: Ballots) -> Puzzle? {
  if evidence.gossip.any(rumor => spot_of(rumor) is none) { return none }
  if not evidence.describes(answer) or not solver.leads_to(evidence, answer) { return none }
  proof runoff.count_elects_goat(answer, evidence.sheet.losers)
  Puzzle { evidence, answer }
}

pub fn Puzzle.losers(self) -> Losers { @evidence.sheet.losers }

// The clues that these ballots go against.
pub fn Puzzle.broken_by(self, ballots: Ballots) -> List<Clue> {
  // Wrong ballots always break something.
  claim result.is_empty() == (ballots == @answer)

  losers = @losers()
  @evidence.written().filter(one => not one.holds(ballots, losers))
}

// Whether the ballots fit the clues as the page lays them out: the order of the losers, a number in
// each uneaten box of the sheet, both sides of each head-to-head, and the gossip at each spot.
spec fn fits_page(given: Evidence, ballots: Ballots) -> Bool {
  (sheet, losers) = (given.sheet, given.sheet.losers)
  fits_sheet = every round: Round {
    every fate in sheet.rows() {
      if fate.is_standing(round) and sheet.number(round, fate) is some(number) {
        row_votes(ballots, losers, round, fate) == number
      }
    }
  }

  fits_pairs = every pair in given.head_to_heads {
    ballots.count(paper => paper.prefers(pair.upper, pair.lower)) == pair.votes
      and ballots.count(paper => paper.prefers(pair.lower, pair.upper)) == voter_count - pair.votes
  }

  fits_gossip = every spot: Spot {
    every rumor in given.gossip_at(spot) { rumor.holds(ballots, losers) }
  }

  dropouts(ballots) == losers and fits_sheet and fits_pairs and fits_gossip
}

// The answer fits all that's laid out, and nothing else does. So no clue that it needs is left off.
pub proof fn page_has_one_answer(puzzle: Puzzle, ballots: Ballots) {
  claim fits_page(puzzle.evidence, ballots) == (ballots == puzzle.answer)

  runoff.count_elects_goat(ballots, puzzle.losers())
  prove every pair in puzzle.evidence.head_to_heads {
    ballots.count(paper => paper.prefers(pair.upper, pair.lower))
        + ballots.count(paper => paper.prefers(pair.lower, pair.upper))
      == voter_count
  }

  if fits_page(puzzle.evidence, ballots) {
    (given, losers) = (puzzle.evidence, puzzle.losers())
    prove every rumor in given.gossip { rumor.holds(ballots, losers) } by {
      if spot_of(rumor) is some(spot) { prove given.gossip_at(spot).has(rumor) }
    }

    // A tally that has no box of its own is a repeat, or a loser's zero, so it adds nothing.
    prove every tally in given.sheet.tallies {
      row_votes(ballots, losers, tally.round, tally.fate) == tally.votes
    } by {
      runoff.every_ballot_counts_once(puzzle.answer, losers[..tally.round])
      prove given.sheet.number(tally.round, tally.fate) == tally.votes
    }

    prove every pair in given.head_to_heads { pair.clue().holds(ballots, losers) }
  }
}
