// How far a candidate got. The tally sheet has a row for each fate, whoever met it.
import ./ballot { Candidate }
import ./runoff { Losers, Round }

// A row has numbers up to its `last_round`, which for a loser is the one that they went out in.
pub table Fate | title: Str   | last_round: Round {
  first_out    | "First out"  | 0
  second_out   | "Second out" | 1
  runner_up    | "Runner-up"  | 2
  goat         | "Goat"       | 2
}

pub fn Fate.holder(self, losers: Losers) -> Candidate {
  match self {
    :first_out => losers[0]
    :second_out => losers[1]
    :runner_up => losers[2]
    :goat => :goat
  }
}

// Who met this fate, if all of the orders agree.
pub fn Fate.settled(self, orders: [Losers]) -> Candidate? {
  claim every losers in orders { result is none or result == @holder(losers) }

  candidate = @holder(try orders.first())
  if orders.all(losers => @holder(losers) == candidate) { some(candidate) } else { none }
}

pub fn Fate.is_standing(self, round: Round) -> Bool { round <= @last_round }

pub fn out_in(round: Round) -> Fate { Fate.all[round] }
