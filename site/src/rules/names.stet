// A mark on the losers' names, for a sheet that has lost them.
import ./ballot { Candidate }
import ./marking { Marking, Tool }
import ./runoff { Losers, Round, all_orders }

pub const loser_faces: List<Candidate> = [:baker, :squire, :vicar]

// That a candidate went out in a round, or that they didn't.
pub data NameMark { tool: Tool, round: Round, candidate: Candidate } where candidate != :goat

pub NameMark is Marking {
  Lineup = Losers
  Position = Round
  lineups = all_orders

  fn who_is_at(orders: [Losers], round: Round) -> List<Candidate> { losers_in(orders, round) }

  fn fits(self, losers: Losers) -> Bool { (losers[@round] == @candidate) == (@tool == :place) }
}

// The candidates who go out in this round in at least one of the orders.
pub fn losers_in(orders: [Losers], round: Round) -> List<Candidate> {
  loser_faces.filter(candidate => orders.any(losers => losers[round] == candidate))
}
