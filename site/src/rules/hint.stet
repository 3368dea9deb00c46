// Finds the player's next step, by the same reasoning that the solver uses.
import ./ballot { Ballot, Candidate, Rank }
import ./clue { Clue }
import ./marking { Tool }
import ./marks { Grid, Mark, Names }
import ./names { NameMark }
import ./options { Options, allows, allows_voters, refutes }
import ./puzzle { Puzzle }
import ./runoff { Losers }
import ./solver
import ./village { Ballots, Voter, voter_count }

pub data Advice { voter: Voter, mark: Mark }

// `clue` is none if the gossip about one voter is enough. `marked` is what the grid left open when
// the step was found, and `known` is what's left of that after the gossip about single voters.
// `orders` are those left open by the names that the step uses. It advises on ballots or on a name.
pub data Deduction {
  clue: Clue?,
  marked: Options,
  known: Options,
  orders: List<Losers>,
  advice: List<Advice>,
  name_advice: NameMark?,
}

// The voters whose rows the step reasons from.
pub fn Deduction.rests_on(self) -> List<Voter> {
  if @clue is some(used) { used.voters() } else { @advice.map(one => one.voter) }
}

// Voters who are all told to make just these marks.
pub data SharedAdvice { voters: List<Voter>, marks: List<Mark> }

fn Deduction.marks_for(self, voter: Voter) -> List<Mark> {
  claim every mark: Mark { result.has(mark) == @advice.has(Advice { voter, mark }) }

  all_marks.filter(mark => @advice.has(Advice { voter, mark }))
}

// The advice as it's put into words, in the grid's order.
pub fn Deduction.shared_advice(self) -> List<SharedAdvice> {
  // No mark is left out, and none is given to a voter that it isn't for.
  claim every one in @advice {
    any shared in result { shared.voters.has(one.voter) and shared.marks.has(one.mark) }
  }

  claim every shared in result {
    every voter in shared.voters {
      every mark in shared.marks { @advice.has(Advice { voter, mark }) }
    }
  }

  voters = village.Group.village.voters()
  var all = List<SharedAdvice>()
  for voter in 0..voter_count {
    invariant every shared in all {
      every other: Voter {
        shared.voters.has(other) == (@marks_for(other) == shared.marks)
      }
    }

    invariant every done in 0..voter {
      @marks_for(done).is_empty() or any shared in all { shared.marks == @marks_for(done) }
    }

    marks = @marks_for(voter)
    if marks.is_empty() or all.any(shared => shared.marks == marks) { continue }
    all.push(SharedAdvice { voters: voters.filter(other => @marks_for(other) == marks), marks })
  }

  all
}

pub type Hint = mistake(Voter) | wrong_name | deduction(Deduction)

spec fn is_sound(advice: [Advice], answer: Ballots) -> Bool {
  every one in advice { one.mark.fits(answer[one.voter]) }
}

spec fn Deduction.is_true_of(self, ballots: Ballots, losers: Losers) -> Bool {
  is_sound(@advice, ballots) and if @name_advice is some(mark) { mark.fits(losers) }
}

spec fn is_news(mark: Mark, open: [Ballot]) -> Bool {
  any paper in open { not mark.fits(paper) }
}

// Whether the ballots and order fit all that the step names: its rows' marks, their own gossip, the
// names that it uses and its clue.
spec fn fits_reasons(found: Deduction, clues: [Clue], ballots: Ballots, losers: Losers) -> Bool {
  (every voter in found.rests_on() { found.marked[voter].has(ballots[voter]) })
    and solver.keeps_own_gossip(ballots, clues, losers)
    and found.orders.has(losers)
    and (if found.clue is some(used) { used.holds(ballots, losers) })
}

// The step's clue is one of the puzzle's, and whatever fits its reasons fits its advice too.
spec fn follows(found: Deduction, clues: [Clue]) -> Bool {
  (if found.clue is some(used) { clues.has(used) }) and every ballots: Ballots, losers: Losers {
    if fits_reasons(found, clues, ballots, losers) { found.is_true_of(ballots, losers) }
  }
}

// The step's `known` has every ballot that its marks, its names and the gossip leave open.
spec fn knows_no_more(found: Deduction, clues: [Clue]) -> Bool {
  every ballots: Ballots, losers: Losers {
    if allows(found.marked, ballots)
        and found.orders.has(losers)
        and clues.all(clue => clue.holds(ballots, losers)) {
      allows(found.known, ballots)
    }
  }
}

spec fn is_fair(found: Deduction, clues: [Clue]) -> Bool {
  follows(found, clues)
    and knows_no_more(found, clues)
    and if found.name_advice is some(mark) {
      mark.tool == :cross and found.clue is not none and found.advice.is_empty()
    }
}

// The step advises something, and all of it is new when these orders are open.
spec fn has_news(found: Deduction, open: [Losers]) -> Bool {
  (not found.advice.is_empty() or found.name_advice is not none)
    and (every one in found.advice { is_news(one.mark, found.marked[one.voter]) })
    and if found.name_advice is some(mark) {
      any losers in open { not mark.fits(losers) }
    }
}

spec fn gives_same_advice(one: Deduction, other: Deduction) -> Bool {
  one.clue == other.clue
    and one.marked == other.marked
    and one.advice == other.advice
    and one.name_advice == other.name_advice
}

pub fn next(puzzle: Puzzle, grid: Grid) -> Hint? {
  // A row or a name is blamed only if it's wrong, and a wrong one comes before any other hint.
  spec open = grid.orders(puzzle.evidence.sheet)
  claim if result is some(:mistake(voter)) {
    not grid.rows[voter].allows(puzzle.answer[voter])
  } else {
    every voter, row in grid.rows { row.allows(puzzle.answer[voter]) }
      and (result is some(:wrong_name)) == not open.has(puzzle.losers)
  }

  // Whatever it says to mark is true.
  claim if result is some(:deduction(found)) { found.is_true_of(puzzle.answer, puzzle.losers) }

  // It follows from the reasons that are given, so it's never a peek at the answer.
  claim if result is some(:deduction(found)) {
    found.marked == grid.options() and follows(found, puzzle.evidence.clues())
  }

  // Those reasons rule out no order that the player hasn't.
  claim if result is some(:deduction(found)) {
    every losers in open { found.orders.has(losers) }
  }

  // It applies when it's given, so it has something new to say.
  claim if result is some(given) { given.applies(grid, puzzle) }

  for voter, row in grid.rows {
    if not row.allows(puzzle.answer[voter]) { return :mistake(voter) }
  }

  (clues, orders) = (puzzle.evidence.clues(), grid.orders(puzzle.evidence.sheet))
  if not orders.has(puzzle.losers) { return :wrong_name }
  var found = try deduce(clues, grid.options(), orders)
  if puzzle.evidence.sheet.has_eaten_names() { found = on_fewest_names(found, clues, grid.names) }
  proof is_worth_giving(found, grid, puzzle)
  :deduction(found)
}

// A fair step that has news for a right grid is true, and applies to it.
proof fn is_worth_giving(found: Deduction, grid: Grid, puzzle: Puzzle) {
  spec open = grid.orders(puzzle.evidence.sheet)

  require is_fair(found, puzzle.evidence.clues()) and has_news(found, open)
  require found.marked == grid.options() and every losers in open { found.orders.has(losers) }
  require grid.allows(puzzle.answer) and open.has(puzzle.losers)

  claim found.is_true_of(puzzle.answer, puzzle.losers)
  claim Hint.deduction(found).applies(grid, puzzle)

  // The true ballots fit the step's reasons, so no row goes against its gossip.
  prove allows(found.marked, puzzle.answer) and found.orders.has(puzzle.losers)
  prove fits_reasons(found, puzzle.evidence.clues(), puzzle.answer, puzzle.losers)
  prove allows(found.known, puzzle.answer)
  prove not Hint.deduction(found).is_done(grid, puzzle)
}

// This reasons from the clues and the marks alone, and isn't given the answer.
fn deduce(clues: [Clue], marked: Options, orders: [Losers]) -> Deduction? {
  claim if result is some(found) {
    found.marked == marked and found.orders == orders and is_fair(found, clues)
  }

  claim if result is some(found) { has_news(found, orders) }

  known: Options = solver.with_own_gossip(marked, clues, orders)
  step = Deduction { clue: none, marked, known, orders, advice: [], name_advice: none }
  for voter in 0..voter_count {
    advice = advise(voter, marked[voter], known[voter])
    if not advice.is_empty() { return Deduction { ..step, advice } }
  }

  for clue in clues {
    name_advice = solver.name_step(known, clue, orders)
    if name_advice is not none { return Deduction { ..step, clue, name_advice } }
    advice = advise_from(clue, marked, known, orders)
    if not advice.is_empty() { return Deduction { ..step, clue, advice } }
  }

  none
}

fn advise_from(clue: Clue, marked: Options, known: Options, orders: [Losers]) -> List<Advice> {
  claim every one in result { is_news(one.mark, marked[one.voter]) }
  claim every ballots: Ballots, losers: Losers {
    if allows_voters(known, clue, ballots) and orders.has(losers) and clue.holds(ballots, losers) {
      is_sound(result, ballots)
    }
  }

  var advice = List<Advice>()
  for voter in clue.voters() {
    left = solver.step(known, voter, clue, orders) else continue
    advice.append(advise(voter, marked[voter], left))
  }

  advice
}

// The same step, without each name mark that it can do without. It then neither quotes those, nor
// is put away when they're taken back.
fn on_fewest_names(take found: Deduction, clues: [Clue], marked: Names) -> Deduction {
  proved require is_fair(found, clues) and found.orders == marked.orders()
  claim is_fair(result, clues) and gives_same_advice(result, old found)
  claim every losers in marked.orders() { result.orders.has(losers) }

  var needed = copy marked.marks
  for mark in marked.marks {
    // Only the step's reasons change, and never its advice.
    invariant is_fair(found, clues) and gives_same_advice(found, old found)
    invariant found.orders == marking.left_by(needed)
      and every kept in needed { marked.marks.has(kept) }

    fewer = needed.filter(other => other != mark)
    if found.widen(clues, marking.left_by(fewer)) { needed = fewer }
  }

  found
}

// Has the step allow for these orders, if its advice still follows. Returns whether it does.
fn Deduction.widen(edit self, clues: [Clue], orders: [Losers]) -> Bool {
  proved require is_fair(self, clues)
  claim is_fair(self, clues) and gives_same_advice(self, old self)
  claim if result { @orders == orders } else { @orders == old @orders }

  known: Options = solver.with_own_gossip(copy @marked, clues, orders)
  is_same = match (@clue, @name_advice) {
    (some(used), some(cross)) =>
      refutes(known, used, solver.supposing(orders, cross.round, cross.candidate))
    (some(used), none) => advise_from(used, @marked, known, orders) == @advice
    (none, _) => @advice.all(one => known[one.voter].all(paper => one.mark.fits(paper)))
  }

  if is_same { (@known, @orders) = (known, orders.list()) }
  is_same
}

// Places come before crosses, since one place saves several crosses.
const all_marks: List<Mark> = Tool.all.flat_map(
  tool => Rank.all.flat_map(rank => Candidate.all.map(candidate => Mark { tool, rank, candidate }))
)

// The marks that are true of every ballot that's left, without any that the others imply.
fn advise(voter: Voter, marked: [Ballot], left: [Ballot]) -> List<Advice> {
  claim every one in result {
    one.voter == voter and left.all(paper => one.mark.fits(paper)) and is_news(one.mark, marked)
  }

  var advice = List<Advice>(), open = marked.list()
  for mark in all_marks {
    invariant every paper in open { marked.has(paper) }

    if left.all(paper => mark.fits(paper)) and not open.all(paper => mark.fits(paper)) {
      advice.push(Advice { voter, mark })
      open.retain(paper => mark.fits(paper))
    }
  }

  advice
}

// The voters whose rows the hint would change.
pub fn Hint.voters(self) -> List<Voter> {
  match self {
    :mistake(voter) => [voter]
    :wrong_name => []
    :deduction(found) =>
      village.Group.village.voters().filter(voter => found.advice.any(one => one.voter == voter))
  }
}

pub fn Hint.is_about_names(self) -> Bool {
  self is :wrong_name or (self is :deduction(found) and found.name_advice is not none)
}

spec fn keeps_true_marks(before: Grid, after: Grid, answer: Ballots) -> Bool {
  every voter, row in before.rows {
    every mark in row.marks {
      if mark.fits(answer[voter]) { after.rows[voter].marks.has(mark) }
    }
  }
}

pub fn Hint.follow(self, edit grid: Grid, puzzle: Puzzle) {
  claim if self is :mistake(voter) { grid.rows[voter].allows(puzzle.answer[voter]) }

  // Following true advice leaves a right grid right.
  claim if self is :deduction(step)
      and is_sound(step.advice, puzzle.answer)
      and (old grid).allows(puzzle.answer) {
    grid.allows(puzzle.answer)
  }

  // Whatever has been marked since the hint was given, it costs the player no mark that's true.
  spec is_true = if self is :deduction(step) { is_sound(step.advice, puzzle.answer) }
  claim if is_true { keeps_true_marks(old grid, grid, puzzle.answer) }

  // And all of its advice ends up on the grid.
  claim if is_true and self is :deduction(step) {
    every one in step.advice { grid.rows[one.voter].marks.has(one.mark) }
  }

  // It makes no mark that it didn't advise.
  claim if self is :deduction(step) {
    every voter: Voter {
      every mark in grid.rows[voter].marks {
        (old grid).rows[voter].marks.has(mark) or step.advice.has(Advice { voter, mark })
      }
    }
  }

  // The same goes for the names, and mending them touches no ballot.
  claim if self is :wrong_name {
    grid.names.allows(puzzle.losers) and grid.rows == (old grid).rows
  }

  spec name_advice = if self is :deduction(step) { step.name_advice } else { none }
  claim if name_advice is some(mark) { grid.names.marks.has(mark) }
  claim every mark in grid.names.marks { (old grid).names.marks.has(mark) or name_advice == mark }
  claim if (if name_advice is some(mark) { mark.fits(puzzle.losers) }) {
    every mark in (old grid).names.marks {
      if mark.fits(puzzle.losers) { grid.names.marks.has(mark) }
    }
  }

  match self {
    :mistake(voter) => grid.correct_row(voter, puzzle.answer[voter])
    :wrong_name => grid.correct_names(puzzle.losers)
    :deduction(found) => {
      proof runoff.order_is_listed(puzzle.answer, puzzle.losers)
      for index, one in found.advice {
        // Each piece of advice is a true mark too, so the later ones leave it alone.
        invariant if is_true { keeps_true_marks(old grid, grid, puzzle.answer) }
        invariant if is_true {
          every made in found.advice[..index] { grid.rows[made.voter].marks.has(made.mark) }
        }

        grid.add_advised(:on_row(one.voter, one.mark), puzzle.answer, puzzle.losers)
      }

      if found.name_advice is some(mark) {
        grid.add_advised(:on_names(mark), puzzle.answer, puzzle.losers)
      }
    }
  }
}

// Whether the grid already has all that the hint would give it.
pub fn Hint.is_done(self, grid: Grid, puzzle: Puzzle) -> Bool {
  open = grid.orders(puzzle.evidence.sheet)
  match self {
    :mistake(voter) => grid.rows[voter].allows(puzzle.answer[voter])
    :wrong_name => open.has(puzzle.losers)
    :deduction(found) => if found.name_advice is some(mark) {
      open.all(losers => mark.fits(losers))
    } else {
      found.advice.all(one => grid.rows[one.voter].ballots().all(paper => one.mark.fits(paper)))
    }
  }
}

// Whether the hint is still worth showing, and all that it says is still so.
pub fn Hint.applies(self, grid: Grid, puzzle: Puzzle) -> Bool {
  // A row is only blamed for as long as it's wrong.
  claim if self is :mistake(voter) { result == not grid.rows[voter].allows(puzzle.answer[voter]) }

  // A step only stays up while its rows still rule out every ballot that they did.
  claim if result and self is :deduction(step) {
    every voter in step.rests_on() {
      every paper: Ballot {
        if grid.rows[voter].allows(paper) { step.marked[voter].has(paper) }
      }
    }
  }

  // The same goes for the names.
  spec open = grid.orders(puzzle.evidence.sheet)
  claim if self is :wrong_name { result == not open.has(puzzle.losers) }
  claim if result and self is :deduction(step) {
    every losers in open { step.orders.has(losers) }
  }

  // No rumor that it quotes is one that the page shows as broken.
  claim if result and self is :deduction(step) {
    every rumor in puzzle.evidence.gossip {
      if step.clue == rumor { options.judge(grid.options(), rumor, open) != :no }
    }
  }

  if @is_done(grid, puzzle) { return false }
  :deduction(found) = self else return true
  orders = grid.orders(puzzle.evidence.sheet)
  found.rests_on().all(voter => found.stands_on(voter, grid.rows[voter].ballots()))
    and orders.all(losers => found.orders.has(losers))
    and not found.quotes_broken_rumor(puzzle.evidence.gossip, grid.options(), orders)
}

// A number isn't a rumor, so breaking one leaves the hint up.
fn Deduction.quotes_broken_rumor(self, gossip: [Clue], open: Options, orders: [Losers]) -> Bool {
  @clue is some(used) and gossip.has(used) and options.judge(open, used, orders) == :no
}

// The row has to rule out all that it did. And since a clue's step quotes what the marks and the
// gossip show together, the row mustn't have come to go against its gossip.
fn Deduction.stands_on(self, voter: Voter, open: [Ballot]) -> Bool {
  open.all(paper => @marked[voter].has(paper))
    and (@clue is none or open.any(paper => @known[voter].has(paper)))
}
