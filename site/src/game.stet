// The state of one puzzle while it's being played.
import ./rules/ballot { Candidate, Rank }
import ./rules/clue { Clue }
import ./rules/level { Level }
import ./rules/marks { Grid, Mark, Row, Tool }
import ./rules/options { Answer }
import ./rules/setter
import ./rules/village { Voter }

pub helper game(level: Level, number: Int) {
  pub var grid = Grid.blank()

  pub live puzzle = setter.make(level, number)
  pub live losers = @puzzle.losers()
  pub live open_ballots = @grid.options()

  // Whether the marks so far keep the clue, break it or leave it open.
  pub fn verdict(clue: Clue) -> Answer { options.judge(@open_ballots, clue, @losers) }

  // Makes the mark, or rubs it out if it's already there.
  pub fn toggle(voter: Voter, mark: Mark) {
    edit row = @grid.rows[voter]
    if row.marks.has(mark) { row.erase(mark) } else { row.add(mark) }
  }

  pub fn reopen(voter: Voter, rank: Rank) { @grid.rows[voter].reopen(rank) }
}
