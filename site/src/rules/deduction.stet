// Finds one step from the clues and the player's marks, by the same reasoning that the solver uses.
// Nothing here is given the answer.
import ./advice { Advice, advise, is_news, is_sound }
import ./clue { Clue, HabitClue }
import ./marking
import ./marks { GridMark, Names }
import ./names { NameMark }
import ./options { Options, allows, allows_voters, refutes }
import ./runoff { Losers }
import ./solver
import ./village { Ballots, Voter, voter_count }

pub type Step =
  // There's no clue if the gossip about one voter is enough.
  | on_ballots(clue: Clue?, advice: List<Advice>)
  | on_name(clue: HabitClue, cross: NameMark)

pub fn Step.clue(self) -> Clue? {
  match self {
    :on_ballots(used, _) => used
    :on_name(used, _) => some(used.clue())
  }
}

// The voters whose rows the step reasons from.
pub fn Step.rests_on(self) -> List<Voter> {
  match self {
    :on_ballots(none, advice) => advice.map(one => one.voter)
    :on_ballots(some(used), _) => used.voters()
    :on_name(used, _) => used.clue().voters()
  }
}

// The marks that the step says to make.
pub fn Step.marks(self) -> List<GridMark> {
  match self {
    :on_ballots(_, advice) => advice.map(one => GridMark.on_row(one.voter, one.mark))
    :on_name(_, cross) => [:on_names(cross)]
  }
}

pub spec fn Step.is_true_of(self, ballots: Ballots, losers: Losers) -> Bool {
  match self {
    :on_ballots(_, advice) => is_sound(advice, ballots)
    :on_name(_, cross) => cross.fits(losers)
  }
}

// A step, with what it takes for granted. `marked` is what the grid left open when it was found,
// and `known` is what's left of that after the gossip about single voters. `orders` are those left
// open by the names that it uses.
pub data Deduction { step: Step, marked: Options, known: Options, orders: List<Losers> }

// Whether the ballots and order fit all that the step names: its rows' marks, their own gossip, the
// names that it uses and its clue.
pub spec fn fits_reasons(
  found: Deduction,
  clues: [Clue],
  ballots: Ballots,
  losers: Losers,
) -> Bool {
  (every voter in found.step.rests_on() { found.marked[voter].has(ballots[voter]) })
    and solver.keeps_own_gossip(ballots, clues, losers)
    and found.orders.has(losers)
    and (if found.step.clue() is some(used) { used.holds(ballots, losers) })
}

// The step's clue is one of the puzzle's, and whatever fits its reasons fits its advice too.
pub spec fn follows(found: Deduction, clues: [Clue]) -> Bool {
  (if found.step.clue() is some(used) { clues.has(used) })
    and every ballots: Ballots, losers: Losers {
      if fits_reasons(found, clues, ballots, losers) { found.step.is_true_of(ballots, losers) }
    }
}

// The step's `known` has every ballot that its marks, its names and the gossip leave open.
spec fn knows_no_more(found: Deduction, clues: [Clue]) -> Bool {
  every ballots: Ballots, losers: Losers {
    if allows(found.marked, ballots)
        and found.orders.has(losers)
        and clues.all(clue => clue.holds(ballots, losers)) {
      allows(found.known, ballots)
    }
  }
}

pub spec fn is_fair(found: Deduction, clues: [Clue]) -> Bool {
  follows(found, clues)
    and knows_no_more(found, clues)
    and if found.step is :on_name(_, cross) { cross.tool == :cross }
}

// The step advises something, and all of it is new when these orders are open.
pub spec fn has_news(found: Deduction, orders: [Losers]) -> Bool {
  match found.step {
    :on_ballots(_, advice) => not advice.is_empty()
      and every one in advice { is_news(one.mark, found.marked[one.voter]) }
    :on_name(_, cross) => any losers in orders { not cross.fits(losers) }
  }
}

pub spec fn gives_same_advice(one: Deduction, other: Deduction) -> Bool {
  one.step == other.step and one.marked == other.marked
}

// The first step that there is, with those that need only one voter's gossip before any other.
pub fn deduce(clues: [Clue], marked: Options, orders: [Losers]) -> Deduction? {
  claim if result is some(found) {
    found.marked == marked and found.orders == orders and is_fair(found, clues)
  }

  claim if result is some(found) { has_news(found, orders) }

  known: Options = solver.with_own_gossip(marked, clues, orders)
  for voter in 0..voter_count {
    advice = advise(voter, marked[voter], known[voter])
    if not advice.is_empty() {
      return Deduction { step: :on_ballots(none, advice), marked, known, orders }
    }
  }

  for clue in clues {
    if HabitClue.of(clue) is some(given) and solver.name_step(known, given, orders) is some(cross) {
      return Deduction { step: :on_name(given, cross), marked, known, orders }
    }

    advice = advise_from(clue, marked, known, orders)
    if not advice.is_empty() {
      return Deduction { step: :on_ballots(clue, advice), marked, known, orders }
    }
  }

  none
}

fn advise_from(clue: Clue, marked: Options, known: Options, orders: [Losers]) -> List<Advice> {
  claim every one in result { is_news(one.mark, marked[one.voter]) }
  claim every ballots: Ballots, losers: Losers {
    if allows_voters(known, clue, ballots) and orders.has(losers) and clue.holds(ballots, losers) {
      is_sound(result, ballots)
    }
  }

  var advice = List<Advice>()
  for voter in clue.voters() {
    left = solver.step(known, voter, clue, orders) else continue
    advice.append(advise(voter, marked[voter], left))
  }

  advice
}

// The same step, without each name mark that it can do without. It then neither quotes those, nor
// is put away when they're taken back.
pub fn on_fewest_names(take found: Deduction, clues: [Clue], named: Names) -> Deduction {
  proved require is_fair(found, clues) and found.orders == named.orders()
  claim is_fair(result, clues) and gives_same_advice(result, old found)
  claim every losers in named.orders() { result.orders.has(losers) }

  var needed = copy named.marks
  for mark in named.marks {
    // Only the step's reasons change, and never its advice.
    invariant is_fair(found, clues) and gives_same_advice(found, old found)
    invariant found.orders == marking.left_by(needed)
      and every kept in needed { named.marks.has(kept) }

    fewer = needed.filter(other => other != mark)
    if found.widen(clues, marking.left_by(fewer)) { needed = fewer }
  }

  found
}

// Has the step allow for these orders, if its advice still follows. Returns whether it does.
fn Deduction.widen(edit self, clues: [Clue], orders: [Losers]) -> Bool {
  proved require is_fair(self, clues)
  claim is_fair(self, clues) and gives_same_advice(self, old self)
  claim if result { @orders == orders } else { @orders == old @orders }

  known: Options = solver.with_own_gossip(copy @marked, clues, orders)
  is_same = match @step {
    :on_ballots(none, advice) =>
      advice.all(one => known[one.voter].all(paper => one.mark.fits(paper)))
    :on_ballots(some(used), advice) => advise_from(used, @marked, known, orders) == advice
    :on_name(used, cross) =>
      refutes(known, used, solver.supposing(orders, cross.round, cross.candidate))
  }

  if is_same { (@known, @orders) = (known, orders.list()) }
  is_same
}
