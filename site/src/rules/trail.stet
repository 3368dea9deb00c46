// Where one voter's ballot may go in the count. `choices` are the ballots that their row leaves
// open, and `orders` are those in which the losers may have gone out.
import ./ballot { Ballot, Candidate }
import ./fate { Fate }
import ./options { Answer, answer_for }
import ./runoff { Losers, Round, all_orders, pile_of }

// Everyone whose pile the ballot could be in, in the candidates' own order.
pub fn piles_in(choices: [Ballot], round: Round, orders: [Losers]) -> List<Candidate> {
  claim every candidate: Candidate {
    result.has(candidate) == any paper in choices {
      any losers in orders { pile_of(paper, losers[..round]) == candidate }
    }
  }

  claim every later in 1..result.size { Int(result[later - 1]) < Int(result[later]) }

  Candidate.all.filter(
    candidate => choices.any(
      paper => orders.any(losers => pile_of(paper, losers[..round]) == candidate)
    )
  )
}

// Whether the ballot counts toward a box of the tally sheet. Pressing its number asks the same.
pub fn counts_toward(choices: [Ballot], round: Round, fate: Fate, orders: [Losers]) -> Answer {
  spec may_count = any paper in choices {
    any losers in orders { pile_of(paper, losers[..round]) == fate.holder(losers) }
  }

  spec may_miss = any paper in choices {
    any losers in orders { pile_of(paper, losers[..round]) != fate.holder(losers) }
  }

  claim (result == :no) == not may_count
  claim (result == :yes) == (may_count and not may_miss)

  answer_for(choices, :counts_for_row(round, fate), orders)
}

// Where a row's name is known, its box is dimmed just when the note leaves that name out, and says
// yes just when the note has no other.
pub proof fn named_box_agrees_with_note(
  choices: [Ballot],
  round: Round,
  fate: Fate,
  orders: [Losers],
  name: Candidate,
) {
  require fate.settled(orders) == name

  spec listed = piles_in(choices, round, orders)
  spec box = counts_toward(choices, round, fate, orders)
  claim (box == :no) == not listed.has(name)
  claim (box == :yes) == (listed.has(name) and every other in listed { other == name })
}

// However the ballot and the names are finished, the note has its pile, and the sheet has a box for
// that pile which isn't dimmed. No other box of the round says yes.
pub proof fn ballot_is_never_lost(
  choices: [Ballot],
  round: Round,
  orders: [Losers],
  paper: Ballot,
  losers: Losers,
) {
  require choices.has(paper) and orders.has(losers) and all_orders.has(losers)

  spec pile = pile_of(paper, losers[..round])
  claim piles_in(choices, round, orders).has(pile)
  claim any fate: Fate {
    fate.is_standing(round)
      and fate.holder(losers) == pile
      and counts_toward(choices, round, fate, orders) != :no
  }

  claim every fate: Fate {
    if counts_toward(choices, round, fate, orders) == :yes { fate.holder(losers) == pile }
  }
}
