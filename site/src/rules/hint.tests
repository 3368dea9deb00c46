import ./level { Level }
import ./samples
import ./setter

// Follows hints until there are no more. Each one has to change the grid.
fn follow_all(edit grid: Grid, puzzle: Puzzle) {
  while next(puzzle, grid) is some(hint) {
    expect not hint.is_done(grid, puzzle)
    hint.follow(edit grid, puzzle)
    expect hint.is_done(grid, puzzle)
  }
}

test "hints lead to the answer from any marks, right or wrong" (
  level: Level,
  number: u16,
  scribbles: List<Advice>,
) {
  set_time_limit(120s)
  puzzle = setter.make(level, number)
  var grid = Grid.blank()
  for one in scribbles { grid.rows[one.voter].add(one.mark) }
  follow_all(edit grid, puzzle)
  expect grid.finished() == puzzle.answer
}

test "a hint gives no mark that its others imply" {
  open = ballot.all_ballots
  advice = advise(0, open, [samples.ballot("VGSB")])
  expect advice.map(one => "{one.mark.tool.name} {one.mark.candidate.name} {one.mark.rank.name}")
    == ["place vicar first", "place goat second", "place squire third"]
  expect advise(0, open, open).is_empty()
}
