// Where each ballot lies on the table during the count.
import ./ballot { Ballot, Candidate }
import ./runoff { Round, dropouts, pile_of, round_count, votes }
import ./village { Ballots, Group, Voter, voter_count }

// A pile from the bottom up. Ballots that have moved lie on top of those that were there before.
pub fn pile(ballots: Ballots, gone: [Candidate], candidate: Candidate) -> List<Voter> {
  claim every voter: Voter {
    result.has(voter) == (pile_of(ballots[voter], gone) == candidate)
  }

  // It has as many cards as the candidate has votes.
  claim result.size == votes(ballots, gone, candidate)

  proof counts_by_voter(ballots, gone, candidate, voter_count)
  Group.village.voters()
    .filter(voter => pile_of(ballots[voter], gone) == candidate)
    .sorted_by(voter => arrival(ballots[voter], gone))
}

proof fn counts_by_voter(ballots: Ballots, gone: [Candidate], candidate: Candidate, end: Size) {
  require end <= voter_count
  claim Group.village.voters()[..end].count(voter => pile_of(ballots[voter], gone) == candidate)
    == votes(ballots[..end], gone, candidate)

  if end > 0 { counts_by_voter(ballots, gone, candidate, end - 1) }
}

// The round in which the ballot reached the pile that it's in.
fn arrival(ballot: Ballot, gone: [Candidate]) -> Size {
  var round = gone.size
  while round > 0 and pile_of(ballot, gone[..round - 1]) == pile_of(ballot, gone) { round -= 1 }
  round
}

// `height` is how many cards are under this one.
pub data Place { holder: Candidate, height: Size }

pub fn place_of(ballots: Ballots, gone: [Candidate], voter: Voter) -> Place {
  claim result.holder == pile_of(ballots[voter], gone)
  claim pile(ballots, gone, result.holder).get(result.height) == voter

  holder = pile_of(ballots[voter], gone)
  height = pile(ballots, gone, holder).find(voter) else panic("a ballot isn't in its pile")
  Place { holder, height }
}

// There's always room for this many cards in a pile, and the picture grows for a landslide.
pub const usual_pile = 8

// How many cards high the picture is. That's the same all through a count, so nothing jumps.
pub fn room(ballots: Ballots) -> Int {
  claim result >= usual_pile
  claim every round: Round {
    every candidate: Candidate {
      if round <= dropouts(ballots).size {
        votes(ballots, dropouts(ballots)[..round], candidate) <= result
      }
    }
  }

  losers = dropouts(ballots)
  var tallest = usual_pile
  for round in 0..min(losers.size + 1, round_count) {
    for candidate in Candidate.all {
      tallest = max(tallest, votes(ballots, losers[..round], candidate))
    }
  }

  tallest
}

// How much of the `headroom` each card of a pile gets, if a card at its full size takes `full`.
pub fn pitch(cards: Size, headroom: Size, full: Size) -> Size {
  claim cards * result <= headroom and result <= full

  // Only a pile that wouldn't fit is made smaller, and by no more than it takes.
  claim result == full or cards * (result + 1) > headroom

  if cards == 0 { full } else { min(full, headroom / cards) }
}

// In every round that's counted, no card is above the top of the picture or hidden by another.
pub proof fn every_card_shows(ballots: Ballots, round: Round, voter: Voter, other: Voter) {
  require round <= dropouts(ballots).size

  spec gone = dropouts(ballots)[..round]
  claim place_of(ballots, gone, voter).height < room(ballots)
  claim voter == other or place_of(ballots, gone, voter) != place_of(ballots, gone, other)
}
