// All that the player is told about an election.
import ./ballot { Ballot, Candidate }
import ./clue { Clue }
import ./runoff { Losers }
import ./sheet { Sheet, Votes }
import ./village { Ballots }

// `votes` villagers ranked `upper` somewhere above `lower`.
pub data HeadToHead { upper: Candidate, lower: Candidate, votes: Votes }

pub fn HeadToHead.clue(self) -> Clue { clue.head_to_head(@upper, @lower, @votes) }

pub data Evidence { sheet: Sheet, head_to_heads: List<HeadToHead>, gossip: List<Clue> }

pub fn Evidence.describes(self, ballots: Ballots) -> Bool {
  @sheet.describes(ballots)
    and @head_to_heads.all(pair => pair.clue().holds(ballots, @sheet.losers))
    and @gossip.all(rumor => rumor.holds(ballots, @sheet.losers))
}

// Every clue that there is to reason from, including those that follow from the tally sheet.
pub fn Evidence.clues(self) -> List<Clue> {
  claim every ballots: Ballots {
    if @describes(ballots) { result.all(found => found.holds(ballots, @sheet.losers)) }
  }

  @gossip + @sheet.mended().clues() + @head_to_heads.map(pair => pair.clue())
}
