// How far a candidate got. The tally sheet has a row for each fate, whoever met it.
import ./ballot { Candidate }
import ./runoff { Losers, Round }

pub table Fate | title: Str {
  first_out    | "First out"
  second_out   | "Second out"
  runner_up    | "Runner-up"
  goat         | "Goat"
}

pub fn Fate.holder(self, losers: Losers) -> Candidate {
  match self {
    :first_out => losers[0]
    :second_out => losers[1]
    :runner_up => losers[2]
    :goat => :goat
  }
}

// Who met this fate, if all of the orders agree.
pub fn Fate.settled(self, orders: [Losers]) -> Candidate? {
  claim every losers in orders { result is none or result == @holder(losers) }

  candidate = @holder(try orders.first())
  if orders.all(losers => @holder(losers) == candidate) { some(candidate) } else { none }
}

pub fn Fate.is_standing(self, round: Round) -> Bool { round <= Int(self) }

pub fn out_in(round: Round) -> Fate { Fate.all[round] }
