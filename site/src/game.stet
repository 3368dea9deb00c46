// The state of one puzzle while it's being played.
import ./rules/ballot { Candidate, Rank }
import ./rules/clue { Clue, Habit }
import ./rules/level { Level }
import ./rules/marks { Grid, Mark, Row, Tool }
import ./rules/options { Answer }
import ./rules/runoff { Round }
import ./rules/setter
import ./rules/sheet { Sheet, Tally, Votes }
import ./rules/village { Voter }

pub helper game(level: Level, number: Int) {
  pub var grid = Grid.blank()
  var guesses: List<Tally> = []

  // The habit whose voters are being pointed out on the grid.
  pub var spotlight: Habit? = none

  pub live puzzle = setter.make(level, number)
  pub live losers = @puzzle.losers()
  pub live open_ballots = @grid.options()

  // Whether the marks so far keep the clue, break it or leave it open.
  pub fn verdict(clue: Clue) -> Answer { options.judge(@open_ballots, clue, @losers) }

  // Makes the mark, or rubs it out if it's already there.
  pub fn toggle(voter: Voter, mark: Mark) {
    edit row = @grid.rows[voter]
    if row.marks.has(mark) { row.erase(mark) } else { row.add(mark) }
  }

  pub fn reopen(voter: Voter, rank: Rank) { @grid.rows[voter].reopen(rank) }

  pub fn guess(round: Round, candidate: Candidate) -> Votes? {
    Sheet { losers: @losers, tallies: @guesses }.number(round, candidate)
  }

  pub fn set_guess(round: Round, candidate: Candidate, number: Votes?) {
    @guesses.retain(other => other.round != round or other.candidate != candidate)
    if number is some(votes) { @guesses.push(Tally { round, candidate, votes }) }
  }

  pub fn toggle_spotlight(habit: Habit) {
    @spotlight = if @spotlight == habit { none } else { some(habit) }
  }
}
