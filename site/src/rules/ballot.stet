// The candidates, and the ways in which a villager can rank them.

pub table Candidate | title: Str {
  baker             | "Baker"
  squire            | "Squire"
  vicar             | "Vicar"
  goat              | "Goat"
}

pub type Rank = first | second | third | last

// With four places and no candidate in two of them, a ballot ranks everyone exactly once.
pub data Ballot { first: Candidate, second: Candidate, third: Candidate, last: Candidate }
  where first != second
    and first != third
    and first != last
    and second != third
    and second != last
    and third != last

pub fn Ballot.at(self, rank: Rank) -> Candidate {
  match rank {
    :first => @first
    :second => @second
    :third => @third
    :last => @last
  }
}

pub fn Ballot.rank_of(self, candidate: Candidate) -> Rank {
  // Every candidate is at one rank, and at no other.
  claim every rank: Rank { (@at(rank) == candidate) == (rank == result) }

  if @first == candidate { return :first }
  if @second == candidate { return :second }
  if @third == candidate { return :third }
  :last
}

// How many candidates the ballot puts above this one.
pub fn Ballot.depth(self, candidate: Candidate) -> Int { Int(@rank_of(candidate)) }

pub fn Ballot.prefers(self, upper: Candidate, lower: Candidate) -> Bool {
  @depth(upper) < @depth(lower)
}

pub const all_ballots: List<Ballot> = list_ballots()

fn list_ballots() -> List<Ballot> {
  var ballots = List<Ballot>()
  for first in Candidate.all {
    for second in Candidate.all {
      if second == first { continue }
      rest = Candidate.all.filter(other => other != first and other != second)
      ballots.push(Ballot { first, second, third: rest[0], last: rest[1] })
      ballots.push(Ballot { first, second, third: rest[1], last: rest[0] })
    }
  }

  ballots
}

// The solver starts from `all_ballots`, so it mustn't miss one.
pub proof fn is_listed(ballot: Ballot) { claim all_ballots.has(ballot) }
