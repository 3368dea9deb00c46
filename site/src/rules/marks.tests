import ./samples { spell }

fn place(rank: Rank, candidate: Candidate) -> Mark { Mark { tool: :place, rank, candidate } }

fn cross(rank: Rank, candidate: Candidate) -> Mark { Mark { tool: :cross, rank, candidate } }

fn row_of(marks: [Mark]) -> Row {
  var row = Row.blank()
  for mark in marks { marking.add(edit row.marks, mark) }
  row
}

// Who's at this rank, whether the player placed them there or left nobody else who could be.
fn settled(row: Row, rank: Rank) -> Candidate? {
  [only] = candidates_at(row.ballots(), rank) else return none
  only
}

test "three places settle the fourth, and so do three crosses" {
  placed = row_of([place(:first, :goat), place(:second, :baker), place(:last, :vicar)])
  expect spell(placed.ballots()) == "GBSV" and settled(placed, :third) == :squire
  crossed = row_of([cross(:first, :goat), cross(:second, :goat), cross(:last, :goat)])
  expect settled(crossed, :third) == :goat and settled(crossed, :first) is none
}

test "placing a candidate again moves them, and leaves the other marks" {
  row = row_of([place(:first, :goat), cross(:last, :baker), place(:third, :goat)])
  expect row.marks == [cross(:last, :baker), place(:third, :goat)]
}

test "a mark that fits the row rubs nothing out" (marks: List<Mark>, mark: Mark) {
  var row = row_of(marks)
  fitting = row.ballots().filter(paper => mark.fits(paper))
  marking.add(edit row.marks, mark)
  expect fitting.is_empty() or row.ballots() == fitting
  expect row.marks.count(other => other == mark) == 1
}

test "taking back a place brings back the crosses under it" {
  var row = row_of([cross(:first, :vicar), place(:first, :goat), place(:last, :baker)])
  marking.reopen(edit row.marks, :first)
  expect row.marks == [cross(:first, :vicar), place(:last, :baker)]
}

test "any rank can be reopened, and that adds no marks" (marks: List<Mark>, rank: Rank) {
  before = row_of(marks)
  var after = copy before
  marking.reopen(edit after.marks, rank)
  expect settled(after, rank) is none and after.marks.all(mark => before.marks.has(mark))
  expect settled(before, rank) is not none or after == before
}

test "reopening a rank rubs out only marks that would settle it again" (
  marks: List<Mark>,
  rank: Rank,
) {
  before = row_of(marks)
  var after = copy before
  marking.reopen(edit after.marks, rank)
  for mark in before.marks {
    expect after.marks.has(mark) or settled(row_of(after.marks + [mark]), rank) is not none
  }
}

test "a grid is finished only when every row is" {
  rows = samples.comeback().map(paper => row_of(Rank.all.map(rank => place(rank, paper.at(rank)))))
  var grid = Grid { rows }
  expect grid.finished() == samples.comeback()
  grid.reopen(:choice(11, :last))
  expect grid.finished() is none
}
