// All that the player is told about an election.
import ./ballot { Ballot, Candidate }
import ./clue { Clue }
import ./runoff { Losers }
import ./sheet { Sheet, Votes, row_votes }
import ./village { Ballots, Lane, Voter, voter_count }

// `votes` villagers ranked `upper` somewhere above `lower`.
pub data HeadToHead { upper: Candidate, lower: Candidate, votes: Votes } where upper != lower

pub fn HeadToHead.clue(self) -> Clue { clue.head_to_head(@upper, @lower, @votes) }

pub data Evidence { sheet: Sheet, head_to_heads: List<HeadToHead>, gossip: List<Clue> }

pub fn Evidence.describes(self, ballots: Ballots, losers: Losers) -> Bool {
  @sheet.describes(ballots, losers)
    and @head_to_heads.all(pair => pair.clue().holds(ballots, losers))
    and @gossip.all(rumor => rumor.holds(ballots, losers))
}

// Where on the grid a rumor is printed.
pub type Spot = beside(Voter) | over(Lane)

// Gossip about two neighbors goes beside the one that it names first.
pub fn spot_of(rumor: Clue) -> Spot? {
  match rumor {
    :about(voter, _) | :between(voter, _, _) => some(:beside(voter))
    :total(:lane(lane), _, _) => some(:over(lane))
    :total(:village, _, _) | :order_of_losers => none
  }
}

pub fn Evidence.gossip_at(self, spot: Spot) -> List<Clue> {
  @gossip.filter(rumor => spot_of(rumor) == spot)
}

// Each rumor and number as a clue, and the order of the losers, with nothing worked out from them.
pub fn Evidence.written(self) -> List<Clue> {
  claim every ballots: Ballots, losers: Losers {
    if @sheet.orders().has(losers) {
      @describes(ballots, losers) == result.all(one => one.holds(ballots, losers))
    }
  }

  tallies = @sheet.tallies.map(tally => tally.clue())
  pairs = @head_to_heads.map(pair => pair.clue())
  all = @gossip + tallies + pairs + [Clue.order_of_losers]

  // Nothing is left out, and a tally's clue says what its number does.
  prove all.has(:order_of_losers)
  prove every rumor in @gossip { all.has(rumor) }
  prove every tally in @sheet.tallies { all.has(tally.clue()) }
  prove every pair in @head_to_heads { all.has(pair.clue()) }
  prove every ballots: Ballots, losers: Losers {
    every tally in @sheet.tallies {
      tally.clue().holds(ballots, losers)
        == (row_votes(ballots, losers, tally.round, tally.fate) == tally.votes)
    }
  } by {
    prove ballots[0..voter_count] == ballots
  }

  all
}

// The clues that these ballots go against, if the losers went out in this order.
pub fn Evidence.broken_by(self, ballots: Ballots, losers: Losers) -> List<Clue> {
  claim if @sheet.orders().has(losers) { result.is_empty() == @describes(ballots, losers) }

  @written().filter(one => not one.holds(ballots, losers))
}

// Every clue that there is to reason from, including those that follow from the tally sheet.
pub fn Evidence.clues(self) -> List<Clue> {
  claim every ballots: Ballots, losers: Losers {
    if @describes(ballots, losers) { result.all(found => found.holds(ballots, losers)) }
  }

  @gossip + @sheet.mended().clues() + @head_to_heads.map(pair => pair.clue())
}
