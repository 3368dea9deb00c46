// A puzzle that's fit to be played. There's no other way to make one than `Puzzle.of`.
import ./ballot { Ballot, Candidate }
import ./evidence { Evidence, Spot, spot_of }
import ./fate { Fate }
import ./runoff { Losers, Round, dropouts, elects_goat }
import ./sheet { row_votes }
import ./solver
import ./village { Ballots, voter_count }

// `answer` and `losers` are for the player to find. All that they're told is in `evidence`.
pub type Puzzle {
  pub readonly evidence: Evidence,
  pub readonly answer: Ballots,
  pub readonly losers: Losers,
}
  // The goat wins, and there's never a tie for who drops out.
  claim elects_goat(@answer, @losers)
  // When the answer is counted, the losers drop out in that order.
  claim dropouts(@answer) == @losers and not @losers.has(:goat)
  // Every name, every number and every piece of gossip is true.
  claim @evidence.describes(@answer, @losers)
  // No other ballots or order fit them, even in a lower choice that the count never reaches.
  claim every other: Ballots, order: Losers {
    if @evidence.describes(other, order) { other == @answer and order == @losers }
  }
  // The grid has a place for every rumor.
  claim every rumor in @evidence.gossip { spot_of(rumor) is not none }

pub fn Puzzle.of(evidence: Evidence, answer: Ballots, losers: Losers) -> Puzzle? {
  if evidence.gossip.any(rumor => spot_of(rumor) is none) { return none }
  if not evidence.describes(answer, losers) or not solver.leads_to(evidence, answer, losers) {
    return none
  }

  proof runoff.count_elects_goat(answer, losers)
  Puzzle { evidence, answer, losers }
}

// Wrong ballots or names always break something.
pub proof fn wrong_answer_breaks_a_clue(puzzle: Puzzle, ballots: Ballots, named: Losers) {
  claim if puzzle.evidence.sheet.orders().has(named) {
    puzzle.evidence.broken_by(ballots, named).is_empty()
      == (ballots == puzzle.answer and named == puzzle.losers)
  }
}

// Whether the ballots and order fit the clues as the page lays them out: any names, a number in
// each uneaten box of the sheet, both sides of each head-to-head, and the gossip at each spot.
spec fn fits_page(given: Evidence, ballots: Ballots, losers: Losers) -> Bool {
  fits_sheet = every round: Round {
    every fate in given.sheet.rows() {
      if fate.is_standing(round) and given.sheet.number(round, fate) is some(number) {
        row_votes(ballots, losers, round, fate) == number
      }
    }
  }

  fits_pairs = every pair in given.head_to_heads {
    ballots.count(paper => paper.prefers(pair.upper, pair.lower)) == pair.votes
      and ballots.count(paper => paper.prefers(pair.lower, pair.upper)) == voter_count - pair.votes
  }

  fits_gossip = every spot: Spot {
    every rumor in given.gossip_at(spot) { rumor.holds(ballots, losers) }
  }

  given.sheet.orders().has(losers)
    and dropouts(ballots) == losers
    and fits_sheet
    and fits_pairs
    and fits_gossip
}

// The answer fits all that's laid out, and nothing else does. So no clue that it needs is left off.
pub proof fn page_has_one_answer(puzzle: Puzzle, ballots: Ballots, losers: Losers) {
  claim fits_page(puzzle.evidence, ballots, losers)
    == (ballots == puzzle.answer and losers == puzzle.losers)

  runoff.count_elects_goat(ballots, losers)
  prove every pair in puzzle.evidence.head_to_heads {
    ballots.count(paper => paper.prefers(pair.upper, pair.lower))
        + ballots.count(paper => paper.prefers(pair.lower, pair.upper))
      == voter_count
  }

  if fits_page(puzzle.evidence, ballots, losers) {
    given = puzzle.evidence
    prove every rumor in given.gossip { rumor.holds(ballots, losers) } by {
      if spot_of(rumor) is some(spot) { prove given.gossip_at(spot).has(rumor) }
    }

    // A tally that has no box of its own is a repeat, or a loser's zero, so it adds nothing.
    prove every tally in given.sheet.tallies {
      row_votes(ballots, losers, tally.round, tally.fate) == tally.votes
    } by {
      sheet.rows_hold_every_vote(puzzle.answer, puzzle.losers, tally.round)
      sheet.rows_hold_every_vote(ballots, losers, tally.round)
      prove given.sheet.number(tally.round, tally.fate) == tally.votes
    }

    prove every pair in given.head_to_heads { pair.clue().holds(ballots, losers) }
  }
}
