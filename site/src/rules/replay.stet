// The count as something to watch, which is a list of scenes.
import ./ballot { Candidate }
import ./puzzle { Puzzle }
import ./runoff { Losers, Round, dropouts, is_tied, is_weakest, pile_of, round_count, votes }
import ./village { Ballots, voter_count }

pub type Scene =
  | sealed
  | sorted(Round)
  | dropped(Round, Candidate)
  | tied(Round)
  | won(Candidate)
  | in_office

// Whether the scene is true to the rules of the count, when `losers` drop out in that order.
spec fn Scene.is_fair(self, ballots: Ballots, losers: [Candidate]) -> Bool {
  match self {
    :sealed => true
    :sorted(round) => round <= losers.size
    :dropped(round, loser) =>
      losers.get(round) == loser and is_weakest(ballots, losers[..round], loser)
    :tied(round) => round == losers.size and is_tied(ballots, losers)
    // The winner never dropped out, and has more than half of the last round's votes.
    :won(winner) => losers.size == round_count
      and not losers.has(winner)
      and 2 * votes(ballots, losers[..round_count - 1], winner) > voter_count
    :in_office => false
  }
}

// How a round ends.
fn outcome(ballots: Ballots, round: Round) -> Scene {
  proved require round <= dropouts(ballots).size
  claim result.is_fair(ballots, dropouts(ballots))

  losers = dropouts(ballots)
  loser = losers.get(round) else return :tied(round)
  if round + 1 < round_count { return :dropped(round, loser) }

  // With three out, every ballot is in the same pile.
  winner = pile_of(ballots[0], losers)
  proof runoff.survivor_has_a_majority(ballots, losers, winner)
  :won(winner)
}

// The count of any twelve ballots, which may stall or elect someone other than the goat.
pub fn count(ballots: Ballots) -> List<Scene> {
  claim every scene in result { scene.is_fair(ballots, dropouts(ballots)) }

  // No round is skipped, repeated or out of turn, and the count ends with a tie or a winner.
  claim match result {
    [:sealed, :sorted(0), :tied(0)] => true
    [:sealed, :sorted(0), :dropped(0, _), :sorted(1), :tied(1)] => true
    [
      :sealed,
      :sorted(0),
      :dropped(0, _),
      :sorted(1),
      :dropped(1, _),
      :sorted(2),
      :tied(2) | :won(_),
    ] => true
    else => false
  }

  var list: List<Scene> = [:sealed]
  for round in 0..round_count {
    invariant every past in 0..round {
      list[2 * past + 1] == :sorted(past) and list[2 * past + 2] == outcome(ballots, past)
    }

    ending = outcome(ballots, round)
    list.extend([Scene.sorted(round), ending])
    if ending is :tied(_) { break }
  }

  list
}

// All that the player watches, once they've filled in these ballots and the losers are named.
pub fn scenes(puzzle: Puzzle, ballots: Ballots, named: Losers) -> List<Scene> {
  claim result.starts_with(count(ballots))
    and result.size == count(ballots).size + Int(result.has(:in_office))

  // The goat takes office for the right ballots and names, and for no others.
  claim result.has(:in_office) == (ballots == puzzle.answer and named == puzzle.losers)

  // She only does so at the very end, having just won a count whose ballots fit every clue.
  claim if result.has(:in_office) {
    result.last() == Scene.in_office
      and result[result.size - 2] == :won(:goat)
      and puzzle.evidence.describes(ballots, named)
  }

  // No scene is from a round that the count doesn't reach.
  claim every scene in result { scene.round() <= scene.out_count() <= dropouts(ballots).size }

  var list = count(ballots)
  if ballots == puzzle.answer and named == puzzle.losers { list.push(:in_office) }
  list
}

// The round whose piles are on the table. While the box is sealed, that's the first.
pub fn Scene.round(self) -> Round {
  match self {
    :sealed => 0
    :sorted(round) | :dropped(round, _) | :tied(round) => round
    :won(_) | :in_office => round_count - 1
  }
}

// How many of the losers are known to be out.
pub fn Scene.out_count(self) -> Size {
  match self {
    :sealed => 0
    :sorted(round) | :tied(round) => round
    :dropped(round, _) => round + 1
    :won(_) | :in_office => round_count
  }
}
