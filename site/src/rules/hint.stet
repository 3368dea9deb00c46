// Finds the player's next step, by the same reasoning that the solver uses.
import ./ballot { Ballot, Candidate, Rank }
import ./clue { Clue, HabitClue }
import ./marking { Tool }
import ./marks { Grid, GridMark, Mark, Names }
import ./names { NameMark }
import ./options { Options, allows, allows_voters, refutes }
import ./puzzle { Puzzle }
import ./runoff { Losers, Round }
import ./solver
import ./village { Ballots, Voter, voter_count }

pub data Advice { voter: Voter, mark: Mark }

pub type Step =
  // There's no clue if the gossip about one voter is enough.
  | on_ballots(clue: Clue?, advice: List<Advice>)
  | on_name(clue: HabitClue, cross: NameMark)

pub fn Step.clue(self) -> Clue? {
  match self {
    :on_ballots(used, _) => used
    :on_name(used, _) => some(used.clue())
  }
}

// A step, with what it takes for granted. `marked` is what the grid left open when it was found,
// and `known` is what's left of that after the gossip about single voters. `orders` are those left
// open by the names that it uses.
pub data Deduction { step: Step, marked: Options, known: Options, orders: List<Losers> }

// The voters whose rows the step reasons from.
pub fn Step.rests_on(self) -> List<Voter> {
  match self {
    :on_ballots(none, advice) => advice.map(one => one.voter)
    :on_ballots(some(used), _) => used.voters()
    :on_name(used, _) => used.clue().voters()
  }
}

// Voters who are all told to make just these marks.
pub data SharedAdvice { voters: List<Voter>, marks: List<Mark> }

fn marks_for(advice: [Advice], voter: Voter) -> List<Mark> {
  claim every mark: Mark { result.has(mark) == advice.has(Advice { voter, mark }) }

  all_marks.filter(mark => advice.has(Advice { voter, mark }))
}

// The advice as it's put into words, in the grid's order.
pub fn by_voter(advice: [Advice]) -> List<SharedAdvice> {
  // No mark is left out, and none is given to a voter that it isn't for.
  claim every one in advice {
    any shared in result { shared.voters.has(one.voter) and shared.marks.has(one.mark) }
  }

  claim every shared in result {
    every voter in shared.voters {
      every mark in shared.marks { advice.has(Advice { voter, mark }) }
    }
  }

  voters = village.Group.village.voters()
  var all = List<SharedAdvice>()
  for voter in 0..voter_count {
    invariant every shared in all {
      every other: Voter {
        shared.voters.has(other) == (marks_for(advice, other) == shared.marks)
      }
    }

    invariant every done in 0..voter {
      marks_for(advice, done).is_empty()
        or any shared in all { shared.marks == marks_for(advice, done) }
    }

    marks = marks_for(advice, voter)
    if marks.is_empty() or all.any(shared => shared.marks == marks) { continue }
    all.push(SharedAdvice {
      voters: voters.filter(other => marks_for(advice, other) == marks),
      marks,
    })
  }

  all
}

// The voters whom the advice is for, in the grid's order.
pub fn advised_voters(advice: [Advice]) -> List<Voter> {
  village.Group.village.voters().filter(voter => advice.any(one => one.voter == voter))
}

pub type Hint = mistake(Voter) | wrong_name | deduction(Deduction)

spec fn is_sound(advice: [Advice], answer: Ballots) -> Bool {
  every one in advice { one.mark.fits(answer[one.voter]) }
}

spec fn Step.is_true_of(self, ballots: Ballots, losers: Losers) -> Bool {
  match self {
    :on_ballots(_, advice) => is_sound(advice, ballots)
    :on_name(_, cross) => cross.fits(losers)
  }
}

spec fn is_news(mark: Mark, choices: [Ballot]) -> Bool {
  any paper in choices { not mark.fits(paper) }
}

// Whether the ballots and order fit all that the step names: its rows' marks, their own gossip, the
// names that it uses and its clue.
spec fn fits_reasons(found: Deduction, clues: [Clue], ballots: Ballots, losers: Losers) -> Bool {
  (every voter in found.step.rests_on() { found.marked[voter].has(ballots[voter]) })
    and solver.keeps_own_gossip(ballots, clues, losers)
    and found.orders.has(losers)
    and (if found.step.clue() is some(used) { used.holds(ballots, losers) })
}

// The step's clue is one of the puzzle's, and whatever fits its reasons fits its advice too.
spec fn follows(found: Deduction, clues: [Clue]) -> Bool {
  (if found.step.clue() is some(used) { clues.has(used) })
    and every ballots: Ballots, losers: Losers {
      if fits_reasons(found, clues, ballots, losers) { found.step.is_true_of(ballots, losers) }
    }
}

// The step's `known` has every ballot that its marks, its names and the gossip leave open.
spec fn knows_no_more(found: Deduction, clues: [Clue]) -> Bool {
  every ballots: Ballots, losers: Losers {
    if allows(found.marked, ballots)
        and found.orders.has(losers)
        and clues.all(clue => clue.holds(ballots, losers)) {
      allows(found.known, ballots)
    }
  }
}

spec fn is_fair(found: Deduction, clues: [Clue]) -> Bool {
  follows(found, clues)
    and knows_no_more(found, clues)
    and if found.step is :on_name(_, cross) { cross.tool == :cross }
}

// The step advises something, and all of it is new when these orders are open.
spec fn has_news(found: Deduction, orders: [Losers]) -> Bool {
  match found.step {
    :on_ballots(_, advice) => not advice.is_empty()
      and every one in advice { is_news(one.mark, found.marked[one.voter]) }
    :on_name(_, cross) => any losers in orders { not cross.fits(losers) }
  }
}

spec fn gives_same_advice(one: Deduction, other: Deduction) -> Bool {
  one.step == other.step and one.marked == other.marked
}

pub fn next(puzzle: Puzzle, grid: Grid) -> Hint? {
  // A row or a name is blamed only if it's wrong, and a wrong one comes before any other hint.
  spec open_orders = grid.orders(puzzle.evidence.sheet)
  claim if result is some(:mistake(voter)) {
    not grid.rows[voter].allows(puzzle.answer[voter])
  } else {
    every voter, row in grid.rows { row.allows(puzzle.answer[voter]) }
      and (result is some(:wrong_name)) == not open_orders.has(puzzle.losers)
  }

  // Whatever it says to mark is true.
  claim if result is some(:deduction(found)) { found.step.is_true_of(puzzle.answer, puzzle.losers) }

  // It follows from the reasons that are given, so it's never a peek at the answer.
  claim if result is some(:deduction(found)) {
    found.marked == grid.options() and follows(found, puzzle.evidence.clues())
  }

  // Those reasons rule out no order that the player hasn't.
  claim if result is some(:deduction(found)) {
    every losers in open_orders { found.orders.has(losers) }
  }

  // It applies when it's given, so it has something new to say.
  claim if result is some(given) { given.applies(grid, puzzle) }

  for voter, row in grid.rows {
    if not row.allows(puzzle.answer[voter]) { return :mistake(voter) }
  }

  (clues, orders) = (puzzle.evidence.clues(), grid.orders(puzzle.evidence.sheet))
  if not orders.has(puzzle.losers) { return :wrong_name }
  var found = try deduce(clues, grid.options(), orders)
  if puzzle.evidence.sheet.has_eaten_names() { found = on_fewest_names(found, clues, grid.names) }
  proof is_worth_giving(found, grid, puzzle)
  :deduction(found)
}

// A fair step that has news for a right grid is true, and applies to it.
proof fn is_worth_giving(found: Deduction, grid: Grid, puzzle: Puzzle) {
  spec open_orders = grid.orders(puzzle.evidence.sheet)

  require is_fair(found, puzzle.evidence.clues()) and has_news(found, open_orders)
  require found.marked == grid.options()
    and every losers in open_orders { found.orders.has(losers) }
  require grid.allows(puzzle.answer) and open_orders.has(puzzle.losers)

  claim found.step.is_true_of(puzzle.answer, puzzle.losers)
  claim Hint.deduction(found).applies(grid, puzzle)

  // The true ballots fit the step's reasons, so no row goes against its gossip.
  prove allows(found.marked, puzzle.answer) and found.orders.has(puzzle.losers)
  prove fits_reasons(found, puzzle.evidence.clues(), puzzle.answer, puzzle.losers)
  prove allows(found.known, puzzle.answer)
  prove not Hint.deduction(found).is_done(grid, puzzle)
}

// This reasons from the clues and the marks alone, and isn't given the answer.
fn deduce(clues: [Clue], marked: Options, orders: [Losers]) -> Deduction? {
  claim if result is some(found) {
    found.marked == marked and found.orders == orders and is_fair(found, clues)
  }

  claim if result is some(found) { has_news(found, orders) }

  known: Options = solver.with_own_gossip(marked, clues, orders)
  for voter in 0..voter_count {
    advice = advise(voter, marked[voter], known[voter])
    if not advice.is_empty() {
      return Deduction { step: :on_ballots(none, advice), marked, known, orders }
    }
  }

  for clue in clues {
    if HabitClue.of(clue) is some(given) and solver.name_step(known, given, orders) is some(cross) {
      return Deduction { step: :on_name(given, cross), marked, known, orders }
    }

    advice = advise_from(clue, marked, known, orders)
    if not advice.is_empty() {
      return Deduction { step: :on_ballots(clue, advice), marked, known, orders }
    }
  }

  none
}

fn advise_from(clue: Clue, marked: Options, known: Options, orders: [Losers]) -> List<Advice> {
  claim every one in result { is_news(one.mark, marked[one.voter]) }
  claim every ballots: Ballots, losers: Losers {
    if allows_voters(known, clue, ballots) and orders.has(losers) and clue.holds(ballots, losers) {
      is_sound(result, ballots)
    }
  }

  var advice = List<Advice>()
  for voter in clue.voters() {
    left = solver.step(known, voter, clue, orders) else continue
    advice.append(advise(voter, marked[voter], left))
  }

  advice
}

// The same step, without each name mark that it can do without. It then neither quotes those, nor
// is put away when they're taken back.
fn on_fewest_names(take found: Deduction, clues: [Clue], marked: Names) -> Deduction {
  proved require is_fair(found, clues) and found.orders == marked.orders()
  claim is_fair(result, clues) and gives_same_advice(result, old found)
  claim every losers in marked.orders() { result.orders.has(losers) }

  var needed = copy marked.marks
  for mark in marked.marks {
    // Only the step's reasons change, and never its advice.
    invariant is_fair(found, clues) and gives_same_advice(found, old found)
    invariant found.orders == marking.left_by(needed)
      and every kept in needed { marked.marks.has(kept) }

    fewer = needed.filter(other => other != mark)
    if found.widen(clues, marking.left_by(fewer)) { needed = fewer }
  }

  found
}

// Has the step allow for these orders, if its advice still follows. Returns whether it does.
fn Deduction.widen(edit self, clues: [Clue], orders: [Losers]) -> Bool {
  proved require is_fair(self, clues)
  claim is_fair(self, clues) and gives_same_advice(self, old self)
  claim if result { @orders == orders } else { @orders == old @orders }

  known: Options = solver.with_own_gossip(copy @marked, clues, orders)
  is_same = match @step {
    :on_ballots(none, advice) =>
      advice.all(one => known[one.voter].all(paper => one.mark.fits(paper)))
    :on_ballots(some(used), advice) => advise_from(used, @marked, known, orders) == advice
    :on_name(used, cross) =>
      refutes(known, used, solver.supposing(orders, cross.round, cross.candidate))
  }

  if is_same { (@known, @orders) = (known, orders.list()) }
  is_same
}

// Places come before crosses, since one place saves several crosses.
const all_marks: List<Mark> = Tool.all.flat_map(
  tool => Rank.all.flat_map(rank => Candidate.all.map(candidate => Mark { tool, rank, candidate }))
)

// The marks that are true of every ballot that's left, without any that the others imply.
fn advise(voter: Voter, marked: [Ballot], left: [Ballot]) -> List<Advice> {
  claim every one in result {
    one.voter == voter and left.all(paper => one.mark.fits(paper)) and is_news(one.mark, marked)
  }

  var advice = List<Advice>(), choices = marked.list()
  for mark in all_marks {
    invariant every paper in choices { marked.has(paper) }

    if left.all(paper => mark.fits(paper)) and not choices.all(paper => mark.fits(paper)) {
      advice.push(Advice { voter, mark })
      choices.retain(paper => mark.fits(paper))
    }
  }

  advice
}

// What a hint would change. A wrong name may be any of the three, so it has no round.
pub type Subject = rows(List<Voter>) | names(round: Round?)

pub fn Hint.subject(self) -> Subject {
  match self {
    :mistake(voter) => :rows([voter])
    :wrong_name => :names(none)
    :deduction(found) => match found.step {
      :on_ballots(_, advice) => :rows(advised_voters(advice))
      :on_name(_, cross) => :names(cross.round)
    }
  }
}

// The marks that the step says to make.
pub fn Step.marks(self) -> List<GridMark> {
  match self {
    :on_ballots(_, advice) => advice.map(one => GridMark.on_row(one.voter, one.mark))
    :on_name(_, cross) => [:on_names(cross)]
  }
}

spec fn Hint.ballot_advice(self) -> [Advice] {
  if self is :deduction(found) and found.step is :on_ballots(_, advice) { advice } else { [] }
}

spec fn Hint.name_advice(self) -> NameMark? {
  if self is :deduction(found) and found.step is :on_name(_, cross) { some(cross) } else { none }
}

spec fn keeps_true_marks(before: Grid, after: Grid, answer: Ballots) -> Bool {
  every voter, row in before.rows {
    every mark in row.marks {
      if mark.fits(answer[voter]) { after.rows[voter].marks.has(mark) }
    }
  }
}

pub fn Hint.follow(self, edit grid: Grid, puzzle: Puzzle) {
  claim if self is :mistake(voter) { grid.rows[voter].allows(puzzle.answer[voter]) }

  // Following true advice leaves a right grid right.
  spec advice = @ballot_advice()
  spec is_true = is_sound(advice, puzzle.answer)
  claim if is_true and (old grid).allows(puzzle.answer) { grid.allows(puzzle.answer) }

  // Whatever has been marked since the hint was given, it costs the player no mark that's true.
  claim if is_true { keeps_true_marks(old grid, grid, puzzle.answer) }

  // And all of its advice ends up on the grid.
  claim if is_true {
    every one in advice { grid.rows[one.voter].marks.has(one.mark) }
  }

  // It makes no mark that it didn't advise.
  claim every voter: Voter {
    every mark in grid.rows[voter].marks {
      (old grid).rows[voter].marks.has(mark) or advice.has(Advice { voter, mark })
    }
  }

  // The same goes for the names, and mending them touches no ballot.
  claim if self is :wrong_name {
    grid.names.allows(puzzle.losers) and grid.rows == (old grid).rows
  }

  spec name_advice = @name_advice()
  claim if name_advice is some(mark) { grid.names.marks.has(mark) }
  claim every mark in grid.names.marks { (old grid).names.marks.has(mark) or name_advice == mark }
  claim if (if name_advice is some(mark) { mark.fits(puzzle.losers) }) {
    every mark in (old grid).names.marks {
      if mark.fits(puzzle.losers) { grid.names.marks.has(mark) }
    }
  }

  proof runoff.order_is_listed(puzzle.answer, puzzle.losers)
  match self {
    :mistake(voter) => grid.correct_row(voter, puzzle.answer[voter])
    :wrong_name => grid.correct_names(puzzle.losers)
    :deduction(found) => match found.step {
      :on_name(_, cross) => grid.add_advised(:on_names(cross), puzzle.answer, puzzle.losers)
      :on_ballots(_, given) => {
        for index, one in given {
          // Each piece of advice is a true mark too, so the later ones leave it alone.
          invariant if is_true { keeps_true_marks(old grid, grid, puzzle.answer) }
          invariant if is_true {
            every made in given[..index] { grid.rows[made.voter].marks.has(made.mark) }
          }

          grid.add_advised(:on_row(one.voter, one.mark), puzzle.answer, puzzle.losers)
        }
      }
    }
  }
}

// Whether the grid already has all that the hint would give it.
pub fn Hint.is_done(self, grid: Grid, puzzle: Puzzle) -> Bool {
  orders = grid.orders(puzzle.evidence.sheet)
  match self {
    :mistake(voter) => grid.rows[voter].allows(puzzle.answer[voter])
    :wrong_name => orders.has(puzzle.losers)
    :deduction(found) => match found.step {
      :on_ballots(_, advice) =>
        advice.all(one => grid.rows[one.voter].ballots().all(paper => one.mark.fits(paper)))
      :on_name(_, cross) => orders.all(losers => cross.fits(losers))
    }
  }
}

// Whether the hint is still worth showing, and all that it says is still so.
pub fn Hint.applies(self, grid: Grid, puzzle: Puzzle) -> Bool {
  // A row is only blamed for as long as it's wrong.
  claim if self is :mistake(voter) { result == not grid.rows[voter].allows(puzzle.answer[voter]) }

  // A step only stays up while its rows still rule out every ballot that they did.
  claim if result and self is :deduction(found) {
    every voter in found.step.rests_on() {
      every paper: Ballot {
        if grid.rows[voter].allows(paper) { found.marked[voter].has(paper) }
      }
    }
  }

  // The same goes for the names.
  spec open_orders = grid.orders(puzzle.evidence.sheet)
  claim if self is :wrong_name { result == not open_orders.has(puzzle.losers) }
  claim if result and self is :deduction(found) {
    every losers in open_orders { found.orders.has(losers) }
  }

  // No rumor that it quotes is one that the page shows as broken.
  claim if result and self is :deduction(found) {
    every rumor in puzzle.evidence.gossip {
      if found.step.clue() == rumor { options.judge(grid.options(), rumor, open_orders) != :no }
    }
  }

  if @is_done(grid, puzzle) { return false }
  :deduction(found) = self else return true
  orders = grid.orders(puzzle.evidence.sheet)
  found.step.rests_on().all(voter => found.stands_on(voter, grid.rows[voter].ballots()))
    and orders.all(losers => found.orders.has(losers))
    and not found.quotes_broken_rumor(puzzle.evidence.gossip, grid.options(), orders)
}

// A number isn't a rumor, so breaking one leaves the hint up.
fn Deduction.quotes_broken_rumor(self, gossip: [Clue], marked: Options, orders: [Losers]) -> Bool {
  @step.clue() is some(used) and gossip.has(used) and options.judge(marked, used, orders) == :no
}

// The row has to rule out all that it did. And since a clue's step quotes what the marks and the
// gossip show together, the row mustn't have come to go against its gossip.
fn Deduction.stands_on(self, voter: Voter, choices: [Ballot]) -> Bool {
  choices.all(paper => @marked[voter].has(paper))
    and (@step.clue() is none or choices.any(paper => @known[voter].has(paper)))
}
