// The count as something to watch: a list of scenes, and where each ballot lies in them.
import ./ballot { Ballot, Candidate }
import ./runoff { Round, pile_of, round_count }
import ./village { Ballots, Group, Voter }

pub type Scene =
  | sealed
  | sorted(Round)
  | dropped(Round, Candidate)
  | tied(Round)
  | won(Candidate)
  | in_office

// These are the player's ballots, so the count may stall or elect someone else. The goat only takes
// office if they're the right ones.
pub fn scenes(ballots: Ballots, is_right: Bool) -> List<Scene> {
  losers = runoff.dropouts(ballots)
  var list: List<Scene> = [:sealed]
  for round in 0..round_count {
    list.push(:sorted(round))
    loser = losers.get(round) else return list + [Scene.tied(round)]
    list.push(
      if round + 1 < round_count {
        :dropped(round, loser)
      } else {
        :won(pile_of(ballots[0], losers))
      }
    )
  }

  if is_right { list.push(:in_office) }
  list
}

// The round whose piles are on the table, once the box has been opened.
pub fn Scene.round(self) -> Round? {
  match self {
    :sealed => none
    :sorted(round) | :dropped(round, _) | :tied(round) => some(round)
    :won(_) | :in_office => some(round_count - 1)
  }
}

// How many of the losers are known to be out.
pub fn Scene.out_count(self) -> Size {
  match self {
    :sealed => 0
    :sorted(round) | :tied(round) => round
    :dropped(round, _) => round + 1
    :won(_) | :in_office => round_count
  }
}

// A pile from the bottom up. Ballots that have moved lie on top of those that were there before.
pub fn pile(ballots: Ballots, gone: [Candidate], candidate: Candidate) -> List<Voter> {
  claim every voter: Voter {
    result.has(voter) == (pile_of(ballots[voter], gone) == candidate)
  }

  Group.village.voters()
    .filter(voter => pile_of(ballots[voter], gone) == candidate)
    .sorted_by(voter => arrival(ballots[voter], gone))
}

// The round in which the ballot reached the pile that it's in.
fn arrival(ballot: Ballot, gone: [Candidate]) -> Size {
  var round = gone.size
  while round > 0 and pile_of(ballot, gone[..round - 1]) == pile_of(ballot, gone) { round -= 1 }
  round
}
