import ./advice { Advice }
import ./ballot { Candidate }
import ./hint_marking { follow }
import ./level { Level }
import ./names { NameMark }
import ./samples
import ./setter
import ./solving { moves }

test "hints lead to the answer from any marks, right or wrong" (
  level: Level,
  number: u16,
  scribbles: List<Advice>,
) {
  set_time_limit(120s)
  puzzle = setter.make(level, number)
  var grid = Grid.blank()
  for one in scribbles { grid.add(:on_row(one.voter, one.mark)) }
  solved = moves(puzzle, from: grid).last()?.after else grid
  expect solved.finished() == puzzle.answer
}

fn named(round: Int, candidate: Candidate) -> NameMark {
  NameMark { tool: :place, round, candidate }
}

test "hints settle eaten names too, from any marks on them" (scribbles: List<NameMark>) {
  puzzle = samples.nameless_comeback()
  var grid = Grid.blank()
  for mark in scribbles { grid.add(:on_names(mark)) }
  solved = moves(puzzle, from: grid).last()?.after else grid
  expect solved.finished() == puzzle.answer and solved.names.orders() == [puzzle.losers]
}

test "a wrong name is blamed before any step, and only it is rubbed out" {
  puzzle = samples.nameless_comeback()
  var grid = Grid.blank()
  grid.add(:on_names(named(0, :vicar)))
  grid.add(:on_names(named(1, :baker)))
  expect next(puzzle, grid) == Hint.wrong_name
  follow(:wrong_name, edit grid, puzzle)
  expect grid.names.marks == [named(0, :vicar)]
}

test "a step stops applying without a name that it uses, and not without one that it doesn't" {
  puzzle = samples.nameless_comeback()
  var grid = Grid.blank()
  grid.add(:on_names(named(0, :vicar)))
  grid.add(:on_names(named(1, :squire)))
  outlasted = moves(puzzle, from: grid).map(move => {
    var without_first = copy move.before, without_second = copy move.before
    without_first.toggle(:on_names(named(0, :vicar)))
    without_second.toggle(:on_names(named(1, :squire)))
    (applies(move.hint, without_first, puzzle), applies(move.hint, without_second, puzzle))
  })

  // The twelve rumors, then the Vicar's number in round 1, and the Squire's in round 2.
  expect outlasted == List.filled(12, (true, true)) + [(false, true), (false, false)]
}
