// What a clue can say, and when it's true.
import ./ballot { Ballot, Candidate, Rank }
import ./fate { Fate }
import ./runoff { Losers, Round, elects_goat, pile_of }
import ./village { Ballots, Group, Voter }

// Something that's true or false of one ballot.
pub type Habit =
  | exactly(Ballot)
  | puts(Candidate, Rank)
  | avoids(Candidate, Rank)
  | prefers(upper: Candidate, lower: Candidate)
  | just_above(upper: Candidate, lower: Candidate)
  | top_two(Candidate, Candidate)
  | at_an_end(Candidate)
  | counts_for(Round, Candidate)
  // The ballot moves to this candidate when the round's loser drops out.
  | moves_to(Round, Candidate)
  // These say the same of whoever has this row of the tally sheet.
  | counts_for_row(Round, Fate)
  | moves_to_row(Round, Fate)

pub fn Habit.fits(self, ballot: Ballot, losers: Losers) -> Bool {
  match self {
    :exactly(whole) => ballot == whole
    :puts(candidate, rank) => ballot.at(rank) == candidate
    :avoids(candidate, rank) => ballot.at(rank) != candidate
    :prefers(upper, lower) => ballot.prefers(upper, lower)
    :just_above(upper, lower) => ballot.depth(upper) + 1 == ballot.depth(lower)
    :top_two(one, other) => ballot.depth(one) < 2 and ballot.depth(other) < 2
    :at_an_end(candidate) => ballot.first == candidate or ballot.last == candidate
    :counts_for(round, candidate) => pile_of(ballot, losers[..round]) == candidate
    :moves_to(round, candidate) => moves(ballot, losers, round, candidate)
    :counts_for_row(round, fate) => pile_of(ballot, losers[..round]) == fate.holder(losers)
    :moves_to_row(round, fate) => moves(ballot, losers, round, fate.holder(losers))
  }
}

fn moves(ballot: Ballot, losers: Losers, round: Round, candidate: Candidate) -> Bool {
  pile_of(ballot, losers[..round]) == losers[round]
    and pile_of(ballot, losers[..round + 1]) == candidate
}

// Something that's true or false of two neighbors' ballots.
pub type Link =
  | copies
  | reverses
  | swaps_top_two
  | swaps_bottom_two
  | agrees_on(Rank)
  | agrees_nowhere
  | favorite_is_last

pub fn Link.fits(self, one: Ballot, other: Ballot) -> Bool {
  match self {
    :copies => one == other
    :reverses => one.first == other.last and one.second == other.third and one.third == other.second
    :swaps_top_two =>
      one.first == other.second and one.second == other.first and one.third == other.third
    :swaps_bottom_two =>
      one.first == other.first and one.second == other.second and one.third == other.last
    :agrees_on(rank) => one.at(rank) == other.at(rank)
    :agrees_nowhere => Rank.all.all(rank => one.at(rank) != other.at(rank))
    :favorite_is_last => one.first == other.last
  }
}

pub type Clue =
  | about(Voter, Habit)
  | between(Voter, Link, Voter)
  // A tally, a head-to-head total and gossip about a whole lane are all totals.
  | total(Group, Habit, Int)
  // The losers drop out in the sheet's order, with no tie.
  | order_of_losers

// A clue that counts who has a habit. Only this kind is ever used to rule out a name.
pub type HabitClue = about(Voter, Habit) | total(Group, Habit, Int)

pub fn HabitClue.of(clue: Clue) -> HabitClue? {
  match clue {
    :about(voter, habit) => some(:about(voter, habit))
    :total(group, habit, total) => some(:total(group, habit, total))
    :between(_, _, _) | :order_of_losers => none
  }
}

pub fn HabitClue.clue(self) -> Clue {
  match self {
    :about(voter, habit) => :about(voter, habit)
    :total(group, habit, total) => :total(group, habit, total)
  }
}

pub fn tally(round: Round, fate: Fate, votes: Int) -> Clue {
  :total(:village, :counts_for_row(round, fate), votes)
}

pub fn head_to_head(upper: Candidate, lower: Candidate, votes: Int) -> Clue {
  :total(:village, :prefers(upper, lower), votes)
}

pub fn count_fitting(ballots: [Ballot], habit: Habit, losers: Losers) -> Int {
  ballots.count(ballot => habit.fits(ballot, losers))
}

pub fn Clue.holds(self, ballots: Ballots, losers: Losers) -> Bool {
  match self {
    :about(voter, habit) => habit.fits(ballots[voter], losers)
    :between(voter, link, neighbor) => link.fits(ballots[voter], ballots[neighbor])
    :total(group, habit, total) =>
      count_fitting(ballots[group.start()..group.end()], habit, losers) == total
    :order_of_losers => elects_goat(ballots, losers)
  }
}

// The voters whose ballots the clue is about.
pub fn Clue.voters(self) -> List<Voter> {
  match self {
    :about(voter, _) => [voter]
    :between(voter, _, neighbor) => [voter, neighbor]
    :total(group, _, _) => group.voters()
    :order_of_losers => Group.village.voters()
  }
}
