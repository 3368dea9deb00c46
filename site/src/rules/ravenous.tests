// What's promised of the first hundred ravenous villages.
import ./ballot { Ballot, Candidate, all_ballots }
import ./clue { Clue }
import ./evidence { Evidence }
import ./hint { Hint }
import ./marks { Grid }
import ./options { judge }
import ./puzzle { Puzzle }
import ./replay
import ./runoff { Losers, all_orders, dropouts, votes }
import ./samples
import ./setter
import ./solving
import ./village { Ballots, Voter, voter_count }

// A round at a time, and in each from the first out to the goat.
fn nine_numbers(made: Puzzle) -> List<Int> {
  rows = made.losers + [Candidate.goat]
  [0, 1, 2].flat_map(
    round => rows[round..].map(row => votes(made.answer, made.losers[..round], row))
  )
}

fn marks_ballots(given: Hint) -> Bool {
  given is :deduction(found) and found.step is :on_ballots(_, advice) and not advice.is_empty()
}

fn uses_the_sheet(given: Hint) -> Bool {
  given is :deduction(found)
    and found.step.clue() is some(:total(:village, :counts_for_row(_, _) | :moves_to_row(_, _), _))
}

// Follows every hint from a blank grid, and says whether the last name came in the middle.
fn names_come_midway(made: Puzzle) -> Bool {
  var before = List<Hint>(), after = List<Hint>(), grid = Grid.blank()
  for move in solving.moves(made) {
    if grid.names.orders().size > 1 { before.push(move.hint) } else { after.push(move.hint) }
    grid = move.after
  }

  // Every clue is then ticked, and the count goes as the sheet and the names say.
  entry = grid.entry(made.evidence.sheet) else panic("the hints ran out")
  expect made.evidence.written().all(given => judge(grid.options(), given, [entry.named]) == :yes)
  expect dropouts(entry.ballots) == entry.named
  expect replay.scenes(made, entry.ballots, entry.named).last() == replay.Scene.in_office
  before.any(marks_ballots) and after.any(marks_ballots) and after.any(uses_the_sheet)
}

test "the sheets vary, the goat often trails, and hints reach the names halfway" {
  set_time_limit(300s)
  villages = List.filled_by(100, index => setter.make(:ravenous, index + 1))
  sheets = villages.map(nine_numbers)
  expect Set.of(sheets).size >= 18
  expect sheets.all(numbers => sheets.count(other => other == numbers) <= 15)
  expect Set.of(villages.map(made => made.losers)).size == 6
  expect sheets.count(it => it[3] <= max(it[1], it[2])) >= 40
  expect villages.count(names_come_midway) >= 90
}

// Whether the clue may still hold, when each voter has these ballots left.
fn may_hold(given: Clue, left: [List<Ballot>], losers: Losers) -> Bool {
  match given {
    :about(voter, habit) => left[voter].any(paper => habit.fits(paper, losers))
    :between(one, link, other) =>
      left[one].any(own => left[other].any(theirs => link.fits(own, theirs)))
    :total(group, habit, total) => {
      members = left[group.start()..group.end()]
      members.count(papers => papers.all(paper => habit.fits(paper, losers)))
        <= total
        <= members.count(papers => papers.any(paper => habit.fits(paper, losers)))
    }
    :order_of_losers => true
  }
}

// Every twelve ballots that fit the clues in this order. It guesses, and shares nothing with the
// solver.
fn search(clues: [Clue], losers: Losers, take left: List<List<Ballot>>) -> List<Ballots> {
  for voter in 0..voter_count {
    about = clues.filter(given => given.voters().has(voter))
    var kept = List<Ballot>()
    for paper in copy left[voter] {
      left[voter] = [paper]
      if about.all(given => may_hold(given, left, losers)) { kept.push(paper) }
    }

    if kept.is_empty() { return [] }
    left[voter] = kept
  }

  in_doubt = village.Group.village.voters().filter(voter => left[voter].size > 1)
  guessed = in_doubt.min_by(voter => left[voter].size) else {
    ballots: Ballots = left.map(papers => papers[0])
    return if dropouts(ballots) == losers and clues.all(it => it.holds(ballots, losers)) {
      [ballots]
    } else {
      []
    }
  }

  left[guessed].flat_map(paper => {
    var tried = copy left
    tried[guessed] = [paper]
    search(clues, losers, tried)
  })
}

fn answers(given: Evidence) -> List<(Ballots, Losers)> {
  all_orders.flat_map(
    losers => search(given.written(), losers, List.filled(voter_count, all_ballots))
      .map(ballots => (ballots, losers))
  )
}

test "a full search over all six orders finds just the answer" {
  set_time_limit(300s)
  made = setter.make(:ravenous, each(1..=100))
  expect answers(made.evidence) == [(made.answer, made.losers)]
}

test "that search does find other answers, when a rumor is missing" {
  var fewer = copy samples.nameless_comeback().evidence
  _ = fewer.gossip.pop()
  expect answers(fewer).map(answer => samples.initials(answer.0[4])) == ["VGBS", "VGSB"]
}
