import ./samples { spell }

fn place(rank: Rank, candidate: Candidate) -> Mark { Mark { tool: :place, rank, candidate } }

fn cross(rank: Rank, candidate: Candidate) -> Mark { Mark { tool: :cross, rank, candidate } }

fn row_of(marks: [Mark]) -> Row {
  var row = Row.blank()
  for mark in marks { row.add(mark) }
  row
}

test "three places settle the fourth, and so do three crosses" {
  placed = row_of([place(:first, :goat), place(:second, :baker), place(:last, :vicar)])
  expect spell(placed.ballots()) == "GBSV" and placed.settled(:third) == :squire
  crossed = row_of([cross(:first, :goat), cross(:second, :goat), cross(:last, :goat)])
  expect crossed.settled(:third) == :goat and crossed.settled(:first) is none
}

test "placing a candidate again moves them, and leaves the other marks" {
  row = row_of([place(:first, :goat), cross(:last, :baker), place(:third, :goat)])
  expect row.marks == [cross(:last, :baker), place(:third, :goat)]
}

test "a mark that fits the row rubs nothing out" (marks: List<Mark>, mark: Mark) {
  var row = row_of(marks)
  fitting = row.ballots().filter(paper => mark.fits(paper))
  row.add(mark)
  expect fitting.is_empty() or row.ballots() == fitting
  expect row.marks.count(other => other == mark) == 1
}

test "taking back a place brings back the crosses under it" {
  var row = row_of([cross(:first, :vicar), place(:first, :goat), place(:last, :baker)])
  row.reopen(:first)
  expect row.marks == [cross(:first, :vicar), place(:last, :baker)]
}

test "any rank can be reopened, and that adds no marks" (marks: List<Mark>, rank: Rank) {
  before = row_of(marks)
  var after = copy before
  after.reopen(rank)
  expect after.settled(rank) is none and after.marks.all(mark => before.marks.has(mark))
  expect before.settled(rank) is not none or after == before
}

test "reopening a rank rubs out only marks that would settle it again" (
  marks: List<Mark>,
  rank: Rank,
) {
  before = row_of(marks)
  var after = copy before
  after.reopen(rank)
  for mark in before.marks {
    expect after.marks.has(mark) or row_of(after.marks + [mark]).settled(rank) is not none
  }
}

test "a grid is finished only when every row is" {
  rows = samples.comeback().map(paper => row_of(Rank.all.map(rank => place(rank, paper.at(rank)))))
  var grid = Grid { rows }
  expect grid.finished() == samples.comeback()
  grid.rows[11].reopen(:last)
  expect grid.finished() is none
}
