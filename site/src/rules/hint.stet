// Finds the player's next step, by the same reasoning that the solver uses.
import ./ballot { Ballot, Candidate, Rank }
import ./clue { Clue }
import ./marks { Grid, Mark, Tool }
import ./options { Options, allows }
import ./puzzle { Puzzle }
import ./solver
import ./village { Ballots, Voter, voter_count }

pub data Advice { voter: Voter, mark: Mark }

// `clue` is none if the gossip about one voter is enough. `marked` is what the grid left open when
// the step was found, and `known` is what's left of that after the gossip about single voters.
pub data Deduction { clue: Clue?, marked: Options, known: Options, advice: List<Advice> }

// The voters whose rows the step reasons from.
pub fn Deduction.rests_on(self) -> List<Voter> {
  if @clue is some(used) { used.voters() } else { @advice.map(one => one.voter) }
}

// Voters who are all told to make just these marks.
pub data SharedAdvice { voters: List<Voter>, marks: List<Mark> }

fn Deduction.marks_for(self, voter: Voter) -> List<Mark> {
  claim every mark: Mark { result.has(mark) == @advice.has(Advice { voter, mark }) }

  all_marks.filter(mark => @advice.has(Advice { voter, mark }))
}

// The advice as it's put into words, in the grid's order.
pub fn Deduction.shared_advice(self) -> List<SharedAdvice> {
  // No mark is left out, and none is given to a voter that it isn't for.
  claim every one in @advice {
    any shared in result { shared.voters.has(one.voter) and shared.marks.has(one.mark) }
  }

  claim every shared in result {
    every voter in shared.voters {
      every mark in shared.marks { @advice.has(Advice { voter, mark }) }
    }
  }

  voters = village.Group.village.voters()
  var all = List<SharedAdvice>()
  for voter in 0..voter_count {
    invariant every shared in all {
      every other: Voter {
        shared.voters.has(other) == (@marks_for(other) == shared.marks)
      }
    }

    invariant every done in 0..voter {
      @marks_for(done).is_empty() or any shared in all { shared.marks == @marks_for(done) }
    }

    marks = @marks_for(voter)
    if marks.is_empty() or all.any(shared => shared.marks == marks) { continue }
    all.push(SharedAdvice { voters: voters.filter(other => @marks_for(other) == marks), marks })
  }

  all
}

pub type Hint = mistake(Voter) | deduction(Deduction)

spec fn is_sound(advice: [Advice], answer: Ballots) -> Bool {
  every one in advice { one.mark.fits(answer[one.voter]) }
}

spec fn is_news(mark: Mark, open: [Ballot]) -> Bool {
  any paper in open { not mark.fits(paper) }
}

// Whether the ballots fit all that the step names: its rows' marks, their own gossip and its clue.
spec fn fits_reasons(found: Deduction, puzzle: Puzzle, ballots: Ballots) -> Bool {
  (every voter in found.rests_on() { found.marked[voter].has(ballots[voter]) })
    and solver.keeps_own_gossip(ballots, puzzle.evidence.clues(), puzzle.losers)
    and (if found.clue is some(used) { used.holds(ballots, puzzle.losers) })
}

// The step's clue is one of the puzzle's, and any ballots that fit its reasons fit its advice too.
spec fn follows(found: Deduction, puzzle: Puzzle) -> Bool {
  (if found.clue is some(used) { puzzle.evidence.clues().has(used) }) and every ballots: Ballots {
    if fits_reasons(found, puzzle, ballots) { is_sound(found.advice, ballots) }
  }
}

pub fn next(puzzle: Puzzle, grid: Grid) -> Hint? {
  // A row is blamed only if it's wrong, and a wrong row comes before any other hint.
  claim if result is some(:mistake(voter)) {
    not grid.rows[voter].allows(puzzle.answer[voter])
  } else {
    every voter, row in grid.rows { row.allows(puzzle.answer[voter]) }
  }

  // Whatever it says to mark is true.
  claim if result is some(:deduction(found)) { is_sound(found.advice, puzzle.answer) }

  // It follows from the reasons that are given, so it's never a peek at the answer.
  claim if result is some(:deduction(found)) {
    found.marked == grid.options() and follows(found, puzzle)
  }

  // It applies when it's given, so it has something new to say.
  claim if result is some(given) { given.applies(grid, puzzle) }

  for voter, row in grid.rows {
    if not row.allows(puzzle.answer[voter]) { return :mistake(voter) }
  }

  :deduction(try deduce(puzzle, grid.options()))
}

// This reasons from the clues and the marks alone, and never looks at the answer.
fn deduce(puzzle: Puzzle, marked: Options) -> Deduction? {
  proved require allows(marked, puzzle.answer)
  claim if result is some(found) { is_sound(found.advice, puzzle.answer) }
  claim if result is some(found) { found.marked == marked and follows(found, puzzle) }
  claim if result is some(found) {
    allows(found.known, puzzle.answer)
      and not found.advice.is_empty()
      and every one in found.advice { is_news(one.mark, marked[one.voter]) }
  }

  (clues, orders) = (puzzle.evidence.clues(), puzzle.evidence.sheet.orders())
  known: Options = solver.with_own_gossip(marked, clues, orders)
  for voter in 0..voter_count {
    advice = advise(voter, marked[voter], known[voter])
    if not advice.is_empty() { return Deduction { clue: none, marked, known, advice } }
  }

  for clue in clues {
    var advice = List<Advice>()
    for voter in clue.voters() {
      left = solver.step(known, voter, clue, orders) else continue
      advice.append(advise(voter, marked[voter], left))
    }

    if not advice.is_empty() { return Deduction { clue, marked, known, advice } }
  }

  none
}

// Places come before crosses, since one place saves several crosses.
const all_marks: List<Mark> = Tool.all.flat_map(
  tool => Rank.all.flat_map(rank => Candidate.all.map(candidate => Mark { tool, rank, candidate }))
)

// The marks that are true of every ballot that's left, without any that the others imply.
fn advise(voter: Voter, marked: [Ballot], left: [Ballot]) -> List<Advice> {
  claim every one in result {
    one.voter == voter and left.all(paper => one.mark.fits(paper)) and is_news(one.mark, marked)
  }

  var advice = List<Advice>(), open = marked.list()
  for mark in all_marks {
    invariant every paper in open { marked.has(paper) }

    if left.all(paper => mark.fits(paper)) and not open.all(paper => mark.fits(paper)) {
      advice.push(Advice { voter, mark })
      open.retain(paper => mark.fits(paper))
    }
  }

  advice
}

// The voters whose rows the hint would change.
pub fn Hint.voters(self) -> List<Voter> {
  match self {
    :mistake(voter) => [voter]
    :deduction(found) =>
      village.Group.village.voters().filter(voter => found.advice.any(one => one.voter == voter))
  }
}

spec fn keeps_true_marks(before: Grid, after: Grid, answer: Ballots) -> Bool {
  every voter, row in before.rows {
    every mark in row.marks {
      if mark.fits(answer[voter]) { after.rows[voter].marks.has(mark) }
    }
  }
}

pub fn Hint.follow(self, edit grid: Grid, puzzle: Puzzle) {
  claim if self is :mistake(voter) { grid.rows[voter].allows(puzzle.answer[voter]) }

  // Following true advice leaves a right grid right.
  claim if self is :deduction(step)
      and is_sound(step.advice, puzzle.answer)
      and (old grid).allows(puzzle.answer) {
    grid.allows(puzzle.answer)
  }

  // Whatever has been marked since the hint was given, it costs the player no mark that's true.
  spec is_true = if self is :deduction(step) { is_sound(step.advice, puzzle.answer) }
  claim if is_true { keeps_true_marks(old grid, grid, puzzle.answer) }

  // And all of its advice ends up on the grid.
  claim if is_true and self is :deduction(step) {
    every one in step.advice { grid.rows[one.voter].marks.has(one.mark) }
  }

  // It makes no mark that it didn't advise.
  claim if self is :deduction(step) {
    every voter: Voter {
      every mark in grid.rows[voter].marks {
        (old grid).rows[voter].marks.has(mark) or step.advice.has(Advice { voter, mark })
      }
    }
  }

  match self {
    :mistake(voter) => grid.rows[voter].correct(puzzle.answer[voter])
    :deduction(found) => {
      for index, one in found.advice {
        // Each piece of advice is a true mark too, so the later ones leave it alone.
        invariant if is_true { keeps_true_marks(old grid, grid, puzzle.answer) }
        invariant if is_true {
          every made in found.advice[..index] { grid.rows[made.voter].marks.has(made.mark) }
        }

        grid.rows[one.voter].add_advised(one.mark, puzzle.answer[one.voter])
      }
    }
  }
}

// Whether the grid already has all that the hint would give it.
pub fn Hint.is_done(self, grid: Grid, puzzle: Puzzle) -> Bool {
  match self {
    :mistake(voter) => grid.rows[voter].allows(puzzle.answer[voter])
    :deduction(found) =>
      found.advice.all(one => grid.rows[one.voter].ballots().all(paper => one.mark.fits(paper)))
  }
}

// Whether the hint is still worth showing, and all that it says is still so.
pub fn Hint.applies(self, grid: Grid, puzzle: Puzzle) -> Bool {
  // A row is only blamed for as long as it's wrong.
  claim if self is :mistake(voter) { result == not grid.rows[voter].allows(puzzle.answer[voter]) }

  // A step only stays up while its rows still rule out every ballot that they did.
  claim if result and self is :deduction(step) {
    every voter in step.rests_on() {
      every paper: Ballot {
        if grid.rows[voter].allows(paper) { step.marked[voter].has(paper) }
      }
    }
  }

  if @is_done(grid, puzzle) { return false }
  :deduction(found) = self else return true
  found.rests_on().all(voter => found.stands_on(voter, grid.rows[voter].ballots()))
}

// The row has to rule out all that it did. And since a clue's step quotes what the marks and the
// gossip show together, the row mustn't have come to go against its gossip.
fn Deduction.stands_on(self, voter: Voter, open: [Ballot]) -> Bool {
  open.all(paper => @marked[voter].has(paper))
    and (@clue is none or open.any(paper => @known[voter].has(paper)))
}
