// Solving a puzzle by its hints, for the tests that look at each one.
import ./hint { Hint }
import ./marks { Grid }
import ./puzzle { Puzzle }

// One hint, with the grid that it was given for and the grid that following it left.
pub data Move { before: Grid, hint: Hint, after: Grid }

// Follows hints until there are no more. Each one has to change the grid.
pub fn moves(puzzle: Puzzle, from: Grid = Grid.blank()) -> List<Move> {
  var grid = copy from, made = List<Move>()
  while hint.next(puzzle, grid) is some(given) {
    before = copy grid
    given.follow(edit grid, puzzle)
    expect not given.is_done(before, puzzle) and given.is_done(grid, puzzle)
    made.push(Move { before, hint: given, after: grid })
  }

  made
}
