// Solving a puzzle by its hints, for the tests that look at each one.
import ./hint { Hint }
import ./hint_expiry { is_done }
import ./hint_marking { follow }
import ./marks { Grid }
import ./puzzle { Puzzle }

// One hint, with the grid that it was given for and the grid that following it left.
pub data Move { before: Grid, hint: Hint, after: Grid }

// Follows hints until there are no more. Each one has to change the grid.
pub fn moves(puzzle: Puzzle, from: Grid = Grid.blank()) -> List<Move> {
  var grid = copy from, made = List<Move>()
  while hint.next(puzzle, grid) is some(given) {
    before = copy grid
    follow(given, edit grid, puzzle)
    expect not is_done(given, before, puzzle) and is_done(given, grid, puzzle)
    made.push(Move { before, hint: given, after: grid })
  }

  made
}
