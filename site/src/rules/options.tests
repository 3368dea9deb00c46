import ./ballot { all_ballots }
import ./runoff { all_orders }
import ./samples { comeback, comeback_losers, spell }

// Every ballot of the sample election is known, apart from these voters'.
fn unsure_of(voters: [Voter]) -> Options {
  var options: Options = comeback().map(ballot => [ballot])
  for voter in voters { options[voter] = all_ballots }
  options
}

fn left_for(voter: Voter, unsure: [Voter], given: Clue) -> Text {
  spell(narrow(unsure_of(unsure), voter, given, [comeback_losers()]))
}

test "a link narrows either voter from the other" {
  expect left_for(1, [1], :between(2, :favorite_is_last, 1)) == "BSVG BVSG SBVG SVBG VBSG VSBG"
  expect left_for(2, [2], :between(2, :favorite_is_last, 1)) == "GBSV GBVS GSBV GSVB GVBS GVSB"
}

test "a total that needs everyone who's left takes them all" {
  expect left_for(2, [2, 7], clue.tally(0, :goat, 3)) == "GBSV GBVS GSBV GSVB GVBS GVSB"
}

test "a total that has been met shuts out everyone else" {
  left = narrow(unsure_of([0, 1]), 0, clue.tally(0, :goat, 3), [comeback_losers()])
  expect left.size == 18 and left.all(ballot => ballot.first != :goat)
}

test "a total that could be met in two ways narrows nobody" {
  expect left_for(2, [0, 2], clue.tally(0, :goat, 3)) == spell(all_ballots)
}

test "a lane's total says nothing about another lane" {
  expect left_for(4, [4], :total(:lane(:mill), :puts(:goat, :last), 2)) == spell(all_ballots)
}

fn verdict(unsure: [Voter], given: Clue) -> Answer {
  judge(unsure_of(unsure), given, [comeback_losers()])
}

test "a clue is judged as soon as the options settle it" {
  expect verdict([], clue.tally(0, :goat, 3)) == :yes
  expect verdict([0], clue.tally(0, :goat, 3)) == :maybe
  expect verdict([0], clue.tally(0, :goat, 2)) == :no
  expect verdict([0], clue.tally(0, :goat, 5)) == :no
  expect verdict([5], :between(0, :swaps_top_two, 1)) == :no
  expect verdict([1], :between(0, :swaps_top_two, 1)) == :maybe
  expect verdict([5], :between(0, :agrees_on(:last), 1)) == :yes
}

test "the order of the losers is judged once no ballot in doubt could change a round" {
  // The Vicar has 1 vote in round 1, and the Squire has 3 to the Goat's 4 in round 2.
  expect verdict([], :order_of_losers) == :yes
  expect verdict([0], :order_of_losers) == :maybe
  expect judge(unsure_of([0]), :order_of_losers, [[:squire, :vicar, :baker]]) == :no
}

type Doubt = (Voter, ballot.Ballot)
type Doubts = List<Doubt> where it.size <= 6

// Every way of finishing the sample election, when each doubt gives a voter one more option.
fn endings(options: Options) -> List<Ballots> {
  var found: List<Ballots> = [comeback()]
  for voter, choices in options {
    found = found.flat_map(ballots => choices.map(paper => {
      var changed: Ballots = copy ballots
      changed[voter] = paper
      changed
    }))
  }

  found
}

test "a clue is left open only if it could still go either way" (
  doubts: Doubts,
  habit: Habit,
  link: Link,
) {
  var options = unsure_of([])
  for (voter, paper) in doubts { options[voter].push(paper) }
  (losers, ways) = (comeback_losers(), endings(options))
  var clues: List<Clue> = [:about(0, habit), :between(0, link, 1), :between(1, link, 0)]
  for total in 0..=voter_count {
    clues.extend([Clue.total(:village, habit, total), :total(:lane(:pond), habit, total)])
  }

  for given in clues {
    kept = ways.count(ballots => given.holds(ballots, losers))
    expected: Answer = if kept == 0 { :no } else if kept == ways.size { :yes } else { :maybe }
    expect judge(options, given, [losers]) == expected
  }
}

test "with several orders open, a clue is only settled if it goes the same way in them all" (
  doubts: Doubts,
  habit: Habit,
  is_open: [Bool; 6],
) {
  var options = unsure_of([])
  for (voter, paper) in doubts[..min(doubts.size, 3)] { options[voter].push(paper) }
  var orders: List<Losers> = [comeback_losers()]
  for index, losers in all_orders {
    if is_open[index] { orders.push(losers) }
  }

  ways = endings(options)
  var clues: List<Clue> = [:about(0, habit)]
  for total in 0..=voter_count { clues.push(:total(:village, habit, total)) }
  for given in clues {
    kept = orders.sum(losers => ways.count(ballots => given.holds(ballots, losers)))
    all = orders.size * ways.size
    expected: Answer = if kept == 0 { :no } else if kept == all { :yes } else { :maybe }
    expect judge(options, given, orders) == expected
  }

  found = village.Group.village.voters()
    .count(voter => orders.all(losers => ways.all(ballots => habit.fits(ballots[voter], losers))))
  expect count_sure(options, habit, orders) == found
}

// The Goat has Cora, Hugo and Joe in round 1, and Edie's ballot is VGSB.
test "a total that has been met only shuts out ballots that would count in every order" {
  left = narrow(unsure_of([4]), 4, clue.tally(1, :goat, 3), all_orders)
  expect left.size == 18 and left.has(samples.ballot("VGSB"))
  expect narrow(unsure_of([4]), 4, clue.tally(1, :goat, 3), [comeback_losers()]).size == 16
}
