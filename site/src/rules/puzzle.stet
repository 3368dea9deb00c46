// A puzzle that's fit to be played. There's no other way to make one than `Puzzle.of`.
import ./evidence { Evidence }
import ./runoff { Losers, dropouts, elects_goat }
import ./solver
import ./village { Ballots }

pub type Puzzle { pub readonly evidence: Evidence, pub readonly answer: Ballots }
  // The goat wins, and there's never a tie for who drops out.
  claim elects_goat(@answer, @evidence.sheet.losers)
  // When the answer is counted, the losers drop out in the order that's on the sheet.
  claim dropouts(@answer) == @evidence.sheet.losers and not @evidence.sheet.losers.has(:goat)
  // Every number and every piece of gossip is true.
  claim @evidence.describes(@answer)
  // No other ballots fit them, even in a lower choice that the count never reaches.
  claim every other: Ballots {
    if @evidence.describes(other) { other == @answer }
  }

pub fn Puzzle.of(evidence: Evidence, answer: Ballots) -> Puzzle? {
  if not evidence.describes(answer) or not solver.leads_to(evidence, answer) { return none }
  proof runoff.count_elects_goat(answer, evidence.sheet.losers)
  Puzzle { evidence, answer }
}

pub fn Puzzle.losers(self) -> Losers { @evidence.sheet.losers }
