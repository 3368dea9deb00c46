// The true things that could be said about a voter, for the setter to choose from.
import ./ballot { Ballot, Candidate, Rank }
import ./clue { Clue, Habit, Link, count_fitting }
import ./level { Topic }
import ./runoff { Losers, pile_of }
import ./village { Ballots, Group, Voter, lane_of }

// Each of these links fixes one ballot from the other.
pub const close_links: List<Link> = [:copies, :reverses, :swaps_top_two, :swaps_bottom_two]

const loose_links: List<Link> = [
  :agrees_on(:first), :agrees_on(:second), :agrees_on(:third), :agrees_on(:last),
  :agrees_nowhere, :favorite_is_last,
]

pub fn about(voter: Voter, topic: Topic, ballots: Ballots, losers: Losers) -> List<Clue> {
  own = ballots[voter]
  habits: List<Habit> = match topic {
    :whole_ballot => [:exactly(own)]
    :place => Rank.all.map(rank => Habit.puts(own.at(rank), rank))
    :order => orders(own)
    :aside => asides(own)
    :pile => piles(own, losers)
    :close_link => return links(voter, close_links, ballots, losers)
    :loose_link => return links(voter, loose_links, ballots, losers)
    :lane => return lane_totals(voter, ballots, losers)
  }

  habits.map(habit => Clue.about(voter, habit))
}

fn orders(own: Ballot) -> List<Habit> {
  [
    :just_above(own.first, own.second),
    :just_above(own.second, own.third),
    :just_above(own.third, own.last),
    // Alphabetical order keeps the wording from giving away which of the two came first.
    if Int(own.first) < Int(own.second) {
      :top_two(own.first, own.second)
    } else {
      :top_two(own.second, own.first)
    },
  ]
}

fn asides(own: Ballot) -> List<Habit> {
  var habits: List<Habit> = [:at_an_end(own.first), :at_an_end(own.last)]
  for upper in Candidate.all {
    for lower in Candidate.all {
      if own.prefers(upper, lower) { habits.push(:prefers(upper, lower)) }
    }

    if own.first != upper { habits.push(:avoids(upper, :first)) }
  }

  habits
}

fn piles(own: Ballot, losers: Losers) -> List<Habit> {
  (second_pile, last_pile) = (pile_of(own, losers[..1]), pile_of(own, losers[..2]))
  habits: List<Habit> = [
    :counts_for(1, second_pile), :counts_for(2, last_pile),
    :moves_to(0, second_pile), :moves_to(1, last_pile),
  ]

  habits.filter(habit => habit.fits(own, losers))
}

fn links(voter: Voter, kinds: [Link], ballots: Ballots, losers: Losers) -> List<Clue> {
  neighbors = Group.lane(lane_of(voter)).voters().filter(other => other != voter)
  neighbors
    .flat_map(neighbor => kinds.map(link => Clue.between(voter, link, neighbor)))
    .filter(rumor => rumor.holds(ballots, losers))
}

fn lane_totals(voter: Voter, ballots: Ballots, losers: Losers) -> List<Clue> {
  lane = Group.lane(lane_of(voter))
  Candidate.all.flat_map(candidate => Rank.all.map(rank => {
    habit = Habit.puts(candidate, rank)
    Clue.total(lane, habit, count_fitting(ballots[lane.start()..lane.end()], habit, losers))
  }))
}
