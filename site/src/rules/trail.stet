// Where one voter's ballot may go in the count. `choices` are the ballots that their row leaves
// open, and `orders` are those in which the losers may have gone out.
import ./ballot { Ballot, Candidate }
import ./fate { Fate }
import ./options { Answer, answer_for }
import ./runoff { Losers, Round, pile_of }

// Everyone whose pile the ballot could be in, in the candidates' own order.
pub fn piles_in(choices: [Ballot], round: Round, orders: [Losers]) -> List<Candidate> {
  claim every candidate: Candidate {
    result.has(candidate) == any paper in choices {
      any losers in orders { pile_of(paper, losers[..round]) == candidate }
    }
  }

  claim every later in 1..result.size { Int(result[later - 1]) < Int(result[later]) }

  Candidate.all.filter(
    candidate => answer_for(choices, :counts_for(round, candidate), orders) != :no
  )
}

// Whether the ballot counts toward a box of the tally sheet. Pressing its number asks the same.
pub fn counts_toward(choices: [Ballot], round: Round, fate: Fate, orders: [Losers]) -> Answer {
  answer_for(choices, :counts_for_row(round, fate), orders)
}
