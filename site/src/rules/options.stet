// Which ballots each voter may still have cast, and what one clue says about that.
import ./ballot { Ballot, Candidate }
import ./clue { Clue, Habit, HabitClue, Link, count_fitting }
import ./runoff { Losers, Round, elects_goat, is_weakest, votes }
import ./village { Ballots, Voter, voter_count }

pub type Options = List<List<Ballot>> where it.size == voter_count

pub spec fn allows(options: [List<Ballot>], ballots: [Ballot]) -> Bool {
  options.size == ballots.size
    and every voter in 0..options.size { options[voter].has(ballots[voter]) }
}

// The same, for just the voters that the clue is about.
pub spec fn allows_voters(options: Options, clue: Clue, ballots: Ballots) -> Bool {
  every one: Voter {
    if clue.voters().has(one) { options[one].has(ballots[one]) }
  }
}

// The same, for those and one more.
pub spec fn allows_for(options: Options, voter: Voter, clue: Clue, ballots: Ballots) -> Bool {
  every one: Voter {
    if one == voter or clue.voters().has(one) { options[one].has(ballots[one]) }
  }
}

// Whether something is true, as far as the options can tell.
pub type Answer = yes | no | maybe

// Whether the ballot has the habit in at least one of the orders, or lacks it in at least one.
fn may_fit(ballot: Ballot, habit: Habit, orders: [Losers]) -> Bool {
  orders.any(losers => habit.fits(ballot, losers))
}

fn may_miss(ballot: Ballot, habit: Habit, orders: [Losers]) -> Bool {
  orders.any(losers => not habit.fits(ballot, losers))
}

// Whether the two flags cover what the ballots do in these orders.
spec fn is_as_seen(
  ballots: [Ballot],
  habit: Habit,
  orders: [Losers],
  has_fit: Bool,
  has_miss: Bool,
) -> Bool {
  every losers in orders {
    every ballot in ballots {
      if habit.fits(ballot, losers) { has_fit } else { has_miss }
    }
  }
}

// `orders` are those in which the losers may have gone out. A yes or a no holds for them all.
pub fn answer_for(choices: [Ballot], habit: Habit, orders: [Losers]) -> Answer {
  claim every ballot in choices {
    every losers in orders {
      if habit.fits(ballot, losers) { result != :no } else { result != :yes }
    }
  }

  claim if result == :maybe {
    (any ballot in choices {
      any losers in orders { habit.fits(ballot, losers) }
    })
      and any ballot in choices {
        any losers in orders { not habit.fits(ballot, losers) }
      }
  }

  var has_fit = false, has_miss = false
  for done, losers in orders {
    invariant is_as_seen(choices, habit, orders[..done], has_fit, has_miss)

    for seen, ballot in choices {
      invariant is_as_seen(choices, habit, orders[..done], has_fit, has_miss)

      // The flags also cover the ballots that have been tried in this order.
      invariant is_as_seen(choices[..seen], habit, [losers], has_fit, has_miss)

      if habit.fits(ballot, losers) { has_fit = true } else { has_miss = true }
      if has_fit and has_miss { return :maybe }
    }
  }

  if has_fit { :yes } else { :no }
}

// How many of these voters are sure to have the habit.
pub fn count_sure(options: [List<Ballot>], habit: Habit, orders: [Losers]) -> Int {
  options.count(choices => answer_for(choices, habit, orders) == :yes)
}

// How many of them could have it, including those who are sure to.
pub fn count_possible(options: [List<Ballot>], habit: Habit, orders: [Losers]) -> Int {
  options.count(choices => answer_for(choices, habit, orders) != :no)
}

// The true total is between the two counts. If it equals one of them, that settles every maybe.
proof fn total_is_bounded(
  options: [List<Ballot>],
  ballots: [Ballot],
  habit: Habit,
  orders: [Losers],
  losers: Losers,
) {
  require allows(options, ballots) and orders.has(losers)

  spec total = count_fitting(ballots, habit, losers)
  claim count_sure(options, habit, orders) <= total <= count_possible(options, habit, orders)
  claim every voter in 0..options.size {
    if answer_for(options[voter], habit, orders) == :maybe {
      if habit.fits(ballots[voter], losers) {
        count_sure(options, habit, orders) < total
      } else {
        total < count_possible(options, habit, orders)
      }
    }
  }

  if options.size > 0 {
    total_is_bounded(options[1..], ballots[1..], habit, orders, losers)
  }
}

// The voter's options that are left once the clue has been applied.
pub fn narrow(options: Options, voter: Voter, clue: Clue, orders: [Losers]) -> List<Ballot> {
  // The ballot that was really cast is never ruled out, whatever is in the other voters' rows.
  claim every ballots: Ballots {
    every losers in orders {
      if allows_for(options, voter, clue, ballots) and clue.holds(ballots, losers) {
        result.has(ballots[voter])
      }
    }
  }

  own = options[voter]
  match clue {
    :about(subject, habit) if subject == voter =>
      own.filter(ballot => may_fit(ballot, habit, orders))
    :between(one, link, other) if one == voter =>
      own.filter(ballot => options[other].any(theirs => link.fits(ballot, theirs)))
    :between(one, link, other) if other == voter =>
      own.filter(ballot => options[one].any(theirs => link.fits(theirs, ballot)))
    :total(group, habit, total) if group.start() <= voter < group.end() => {
      members = options[group.start()..group.end()]
      narrow_by_total(members, voter - group.start(), habit, total, orders)
    }
    else => own
  }
}

fn narrow_by_total(
  group: [List<Ballot>],
  house: Size,
  habit: Habit,
  total: Int,
  orders: [Losers],
) -> List<Ballot> {
  require house < group.size
  claim every ballots: List<Ballot>, losers: Losers {
    if allows(group, ballots)
        and orders.has(losers)
        and count_fitting(ballots, habit, losers) == total {
      result.has(ballots[house])
    }
  } by {
    // A total that equals either bound settles everyone who's still in doubt.
    total_is_bounded(group, ballots, habit, orders, losers)
  }

  own = group[house]
  if answer_for(own, habit, orders) != :maybe { return own }
  if count_sure(group, habit, orders) == total {
    return own.filter(ballot => may_miss(ballot, habit, orders))
  }

  if count_possible(group, habit, orders) == total {
    return own.filter(ballot => may_fit(ballot, habit, orders))
  }

  own
}

// Whether the clue rules out all of these orders, and for one reason, which a hint can give.
pub fn refutes(options: Options, given: HabitClue, orders: [Losers]) -> Bool {
  claim every ballots: Ballots {
    every losers in orders {
      if result and allows_voters(options, given.clue(), ballots) {
        not given.clue().holds(ballots, losers)
      }
    }
  }

  match given {
    :about(voter, habit) => answer_for(options[voter], habit, orders) == :no
    :total(group, habit, total) =>
      judge_total(options[group.start()..group.end()], habit, total, orders) == :no
  }
}

// Whether the clue is true. The answer is only yes or no if it would be for every way of finishing
// the ballots, in every one of the orders.
pub fn judge(options: Options, clue: Clue, orders: [Losers]) -> Answer {
  claim every ballots: Ballots {
    every losers in orders {
      if allows(options, ballots) {
        if clue.holds(ballots, losers) { result != :no } else { result != :yes }
      }
    }
  }

  // On a full grid with the names settled, every clue is either ticked or flagged.
  claim if orders.size == 1 and every choices in options { choices.size == 1 } { result != :maybe }

  verdicts = orders.map(losers => judge_in_order(options, clue, losers))
  if verdicts.all(verdict => verdict == :no) { return :no }
  if verdicts.all(verdict => verdict == :yes) { :yes } else { :maybe }
}

fn judge_in_order(options: Options, clue: Clue, losers: Losers) -> Answer {
  claim every ballots: Ballots {
    if allows(options, ballots) {
      if clue.holds(ballots, losers) { result != :no } else { result != :yes }
    }
  }

  claim if every choices in options { choices.size == 1 } { result != :maybe }

  match clue {
    :about(voter, habit) => answer_for(options[voter], habit, [losers])
    :between(one, link, other) => judge_link(options[one], link, options[other])
    :total(group, habit, total) =>
      judge_total(options[group.start()..group.end()], habit, total, [losers])
    :order_of_losers => judge_order(options, losers)
  }
}

fn judge_link(ones: [Ballot], link: Link, others: [Ballot]) -> Answer {
  if not ones.any(one => others.any(other => link.fits(one, other))) { return :no }
  if ones.all(one => others.all(other => link.fits(one, other))) { :yes } else { :maybe }
}

fn judge_total(group: [List<Ballot>], habit: Habit, total: Int, orders: [Losers]) -> Answer {
  claim every ballots: List<Ballot>, losers: Losers {
    if allows(group, ballots) and orders.has(losers) {
      if count_fitting(ballots, habit, losers) == total { result != :no } else { result != :yes }
    }
  } by {
    total_is_bounded(group, ballots, habit, orders, losers)
  }

  (sure, possible) = (count_sure(group, habit, orders), count_possible(group, habit, orders))
  if total < sure or total > possible { return :no }
  if sure == possible { :yes } else { :maybe }
}

fn judge_order(options: Options, losers: Losers) -> Answer {
  rounds = [0, 1, 2].map(round => judge_loser(options, round, losers))
  if losers.has(:goat) or rounds.has(:no) { return :no }
  if rounds.has(:maybe) { :maybe } else { :yes }
}

// Whether the round's loser has fewer votes than each rival.
fn judge_loser(options: Options, round: Round, losers: Losers) -> Answer {
  claim every ballots: Ballots {
    if allows(options, ballots) {
      if is_weakest(ballots, losers[..round], losers[round]) {
        result != :no
      } else {
        result != :yes
      }
    }
  }

  claim if every choices in options { choices.size == 1 } { result != :maybe }

  (gone, loser) = (losers[..round], losers[round])
  if gone.has(loser) { return :no }
  rivals = Candidate.all.filter(rival => rival != loser and not gone.has(rival))
  (least, most) = vote_range(options, round, loser, losers)
  if rivals.any(rival => vote_range(options, round, rival, losers).1 <= least) { return :no }
  if rivals.all(rival => vote_range(options, round, rival, losers).0 > most) {
    :yes
  } else {
    :maybe
  }
}

// The fewest and the most votes that the candidate may have in the round.
fn vote_range(options: Options, round: Round, candidate: Candidate, losers: Losers) -> (Int, Int) {
  claim every ballots: Ballots {
    if allows(options, ballots) {
      result.0 <= votes(ballots, losers[..round], candidate) <= result.1
    }
  } by {
    total_is_bounded(options, ballots, :counts_for(round, candidate), [losers], losers)
  }

  habit = Habit.counts_for(round, candidate)
  (count_sure(options, habit, [losers]), count_possible(options, habit, [losers]))
}
