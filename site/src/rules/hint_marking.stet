// What "Mark it for me" and "Rub it out" do to the grid.
import ./advice { Advice, is_sound }
import ./hint { Hint }
import ./marks { Grid }
import ./names { NameMark }
import ./puzzle { Puzzle }
import ./runoff
import ./village { Ballots, Voter }

spec fn ballot_advice(given: Hint) -> [Advice] {
  if given is :deduction(found) and found.step is :on_ballots(_, advice) { advice } else { [] }
}

spec fn name_advice(given: Hint) -> NameMark? {
  if given is :deduction(found) and found.step is :on_name(_, cross) { some(cross) } else { none }
}

spec fn keeps_true_marks(before: Grid, after: Grid, answer: Ballots) -> Bool {
  every voter, row in before.rows {
    every mark in row.marks {
      if mark.fits(answer[voter]) { after.rows[voter].marks.has(mark) }
    }
  }
}

pub fn follow(given: Hint, edit grid: Grid, puzzle: Puzzle) {
  claim if given is :mistake(voter) { grid.rows[voter].allows(puzzle.answer[voter]) }

  // Following true advice leaves a right grid right.
  spec advice = ballot_advice(given)
  spec is_true = is_sound(advice, puzzle.answer)
  claim if is_true and (old grid).allows(puzzle.answer) { grid.allows(puzzle.answer) }

  // Whatever has been marked since the hint was given, it costs the player no mark that's true.
  claim if is_true { keeps_true_marks(old grid, grid, puzzle.answer) }

  // And all of its advice ends up on the grid.
  claim if is_true {
    every one in advice { grid.rows[one.voter].marks.has(one.mark) }
  }

  // It makes no mark that it didn't advise.
  claim every voter: Voter {
    every mark in grid.rows[voter].marks {
      (old grid).rows[voter].marks.has(mark) or advice.has(Advice { voter, mark })
    }
  }

  // The same goes for the names, and mending them touches no ballot.
  claim if given is :wrong_name {
    grid.names.allows(puzzle.losers) and grid.rows == (old grid).rows
  }

  spec cross = name_advice(given)
  claim if cross is some(mark) { grid.names.marks.has(mark) }
  claim every mark in grid.names.marks { (old grid).names.marks.has(mark) or cross == mark }
  claim if (if cross is some(mark) { mark.fits(puzzle.losers) }) {
    every mark in (old grid).names.marks {
      if mark.fits(puzzle.losers) { grid.names.marks.has(mark) }
    }
  }

  proof runoff.order_is_listed(puzzle.answer, puzzle.losers)
  match given {
    :mistake(voter) => grid.correct_row(voter, puzzle.answer[voter])
    :wrong_name => grid.correct_names(puzzle.losers)
    :deduction(found) => match found.step {
      :on_name(_, mark) => grid.add_advised(:on_names(mark), puzzle.answer, puzzle.losers)
      :on_ballots(_, pieces) => {
        for index, one in pieces {
          // Each piece of advice is a true mark too, so the later ones leave it alone.
          invariant if is_true { keeps_true_marks(old grid, grid, puzzle.answer) }
          invariant if is_true {
            every made in pieces[..index] { grid.rows[made.voter].marks.has(made.mark) }
          }

          grid.add_advised(:on_row(one.voter, one.mark), puzzle.answer, puzzle.losers)
        }
      }
    }
  }
}
