// When a hint that's up has to go, as the player marks the grid under it.
import ./ballot { Ballot }
import ./clue { Clue }
import ./deduction { Deduction }
import ./hint { Hint }
import ./marks { Grid }
import ./options { Options }
import ./puzzle { Puzzle }
import ./runoff { Losers }
import ./village { Voter }

// Whether the grid already has all that the hint would give it.
pub fn is_done(given: Hint, grid: Grid, puzzle: Puzzle) -> Bool {
  orders = grid.orders(puzzle.evidence.sheet)
  match given {
    :mistake(voter) => grid.rows[voter].allows(puzzle.answer[voter])
    :wrong_name => orders.has(puzzle.losers)
    :deduction(found) => match found.step {
      :on_ballots(_, advice) =>
        advice.all(one => grid.rows[one.voter].ballots().all(paper => one.mark.fits(paper)))
      :on_name(_, cross) => orders.all(losers => cross.fits(losers))
    }
  }
}

// Whether the hint is still worth showing, and all that it says is still so.
pub fn applies(given: Hint, grid: Grid, puzzle: Puzzle) -> Bool {
  // A row is only blamed for as long as it's wrong.
  claim if given is :mistake(voter) { result == not grid.rows[voter].allows(puzzle.answer[voter]) }

  // A step only stays up while its rows still rule out every ballot that they did.
  claim if result and given is :deduction(found) {
    every voter in found.step.rests_on() {
      every paper: Ballot {
        if grid.rows[voter].allows(paper) { found.marked[voter].has(paper) }
      }
    }
  }

  // The same goes for the names.
  spec open_orders = grid.orders(puzzle.evidence.sheet)
  claim if given is :wrong_name { result == not open_orders.has(puzzle.losers) }
  claim if result and given is :deduction(found) {
    every losers in open_orders { found.orders.has(losers) }
  }

  // No rumor that it quotes is one that the page shows as broken.
  claim if result and given is :deduction(found) {
    every rumor in puzzle.evidence.gossip {
      if found.step.clue() == rumor { options.judge(grid.options(), rumor, open_orders) != :no }
    }
  }

  if is_done(given, grid, puzzle) { return false }
  :deduction(found) = given else return true
  orders = grid.orders(puzzle.evidence.sheet)
  found.step.rests_on().all(voter => stands_on(found, voter, grid.rows[voter].ballots()))
    and orders.all(losers => found.orders.has(losers))
    and not quotes_broken_rumor(found, puzzle.evidence.gossip, grid.options(), orders)
}

// A number isn't a rumor, so breaking one leaves the hint up.
fn quotes_broken_rumor(
  found: Deduction,
  gossip: [Clue],
  marked: Options,
  orders: [Losers],
) -> Bool {
  found.step.clue() is some(used)
    and gossip.has(used)
    and options.judge(marked, used, orders) == :no
}

// The row has to rule out all that it did. And since a clue's step quotes what the marks and the
// gossip show together, the row mustn't have come to go against its gossip.
fn stands_on(found: Deduction, voter: Voter, choices: [Ballot]) -> Bool {
  choices.all(paper => found.marked[voter].has(paper))
    and (found.step.clue() is none or choices.any(paper => found.known[voter].has(paper)))
}
