import ./ballot { Rank }
import ./marks { Grid, Mark, Names }

fn place(round: Round, candidate: Candidate) -> NameMark {
  NameMark { tool: :place, round, candidate }
}

fn cross(round: Round, candidate: Candidate) -> NameMark {
  NameMark { tool: :cross, round, candidate }
}

fn grid_of(marks: [NameMark]) -> Grid {
  var grid = Grid.blank()
  for mark in marks { grid.add(:on_names(mark)) }
  grid
}

fn names_of(marks: [NameMark]) -> Names { grid_of(marks).names }

expect Set.of(Names.blank().orders()).size == 6

test "two names settle the third, and so do two crosses" {
  expect names_of([place(0, :vicar), place(1, :squire)]).orders() == [[:vicar, :squire, :baker]]
  crossed = names_of([cross(0, :baker), cross(1, :baker)]).orders()
  expect losers_in(crossed, 2) == [:baker] and losers_in(crossed, 0) == [:squire, :vicar]
}

test "naming a candidate again moves them, and leaves the other marks" {
  expect names_of([place(0, :squire), cross(2, :baker), place(1, :squire)]).marks
    == [cross(2, :baker), place(1, :squire)]
}

test "the last face of a row can be crossed out, which brings back the oldest" {
  marked = names_of([cross(0, :baker), cross(0, :squire), cross(0, :vicar)])
  expect losers_in(marked.orders(), 0) == [:baker]
}

test "names are marked just as a ballot is that has to end with the goat" (marks: List<NameMark>) {
  var grid = Grid.blank()
  for mark in marks {
    grid.add(:on_row(0, Mark { tool: :place, rank: :last, candidate: :goat }))
    grid.add(:on_row(0, Mark {
      tool: mark.tool,
      rank: Rank.all[mark.round],
      candidate: mark.candidate,
    }))
  }

  rankings = grid.rows[0].ballots().filter(paper => paper.last == :goat)
  expect names_of(marks).orders()
    == rankings.map(paper => Losers([paper.first, paper.second, paper.third]))
}

test "reopening a row rubs out only marks that would settle it again" (
  marks: List<NameMark>,
  round: Round,
) {
  var grid = grid_of(marks)
  grid.reopen(:name(round))
  (before, after) = (names_of(marks), grid.names)
  expect losers_in(after.orders(), round).size > 1 and after.marks.all(it => before.marks.has(it))
  for mark in before.marks {
    expect after.marks.has(mark)
      or losers_in(names_of(after.marks + [mark]).orders(), round).size == 1
  }
}
