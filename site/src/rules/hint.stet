// The player's next hint, which is a wrong mark if there is one, and otherwise a step.
import ./advice { advised_voters }
import ./deduction { Deduction, deduce, fits_reasons, follows, has_news, is_fair, on_fewest_names }
import ./hint_expiry { applies, is_done }
import ./marks { Grid }
import ./options { allows }
import ./puzzle { Puzzle }
import ./runoff { Round }
import ./village { Voter }

pub type Hint = mistake(Voter) | wrong_name | deduction(Deduction)

// What a hint would change. A wrong name may be any of the three, so it has no round.
pub type Subject = rows(List<Voter>) | names(round: Round?)

pub fn Hint.subject(self) -> Subject {
  match self {
    :mistake(voter) => :rows([voter])
    :wrong_name => :names(none)
    :deduction(found) => match found.step {
      :on_ballots(_, advice) => :rows(advised_voters(advice))
      :on_name(_, cross) => :names(cross.round)
    }
  }
}

pub fn next(puzzle: Puzzle, grid: Grid) -> Hint? {
  // A row or a name is blamed only if it's wrong, and a wrong one comes before any other hint.
  spec open_orders = grid.orders(puzzle.evidence.sheet)
  claim if result is some(:mistake(voter)) {
    not grid.rows[voter].allows(puzzle.answer[voter])
  } else {
    every voter, row in grid.rows { row.allows(puzzle.answer[voter]) }
      and (result is some(:wrong_name)) == not open_orders.has(puzzle.losers)
  }

  // Whatever it says to mark is true.
  claim if result is some(:deduction(found)) { found.step.is_true_of(puzzle.answer, puzzle.losers) }

  // It follows from the reasons that are given, so it's never a peek at the answer.
  claim if result is some(:deduction(found)) {
    found.marked == grid.options() and follows(found, puzzle.evidence.clues())
  }

  // Those reasons rule out no order that the player hasn't.
  claim if result is some(:deduction(found)) {
    every losers in open_orders { found.orders.has(losers) }
  }

  // It applies when it's given, so it has something new to say.
  claim if result is some(given) { applies(given, grid, puzzle) }

  for voter, row in grid.rows {
    if not row.allows(puzzle.answer[voter]) { return :mistake(voter) }
  }

  (clues, orders) = (puzzle.evidence.clues(), grid.orders(puzzle.evidence.sheet))
  if not orders.has(puzzle.losers) { return :wrong_name }
  var found = try deduce(clues, grid.options(), orders)
  if puzzle.evidence.sheet.has_eaten_names() { found = on_fewest_names(found, clues, grid.names) }
  proof is_worth_giving(found, grid, puzzle)
  :deduction(found)
}

// A fair step that has news for a right grid is true, and applies to it.
proof fn is_worth_giving(found: Deduction, grid: Grid, puzzle: Puzzle) {
  spec open_orders = grid.orders(puzzle.evidence.sheet)

  require is_fair(found, puzzle.evidence.clues()) and has_news(found, open_orders)
  require found.marked == grid.options()
    and every losers in open_orders { found.orders.has(losers) }
  require grid.allows(puzzle.answer) and open_orders.has(puzzle.losers)

  claim found.step.is_true_of(puzzle.answer, puzzle.losers)
  claim applies(:deduction(found), grid, puzzle)

  // The true ballots fit the step's reasons, so no row goes against its gossip.
  prove allows(found.marked, puzzle.answer) and found.orders.has(puzzle.losers)
  prove fits_reasons(found, puzzle.evidence.clues(), puzzle.answer, puzzle.losers)
  prove allows(found.known, puzzle.answer)
  prove not is_done(:deduction(found), grid, puzzle)
}
