// How marks behave, in a voter's row and on the eaten names alike. A list of marks is oldest first.
//
// Row and Names hold such lists. They aren't one generic type, since in a page the prover can't
// read a generic type's claim that calls a trait's members.
import ./ballot { Candidate }

pub type Tool = place | cross

// A kind of mark, which says that a candidate is or isn't at one position of a lineup. A ballot is
// a lineup by rank, and an order of losers is one by round.
pub trait Marking: Equal + Copy + Owned {
  type Lineup: Equal + Copy + Owned
  type Position
  const lineups: List<Self.Lineup>
  who_is_at(lineups: [Self.Lineup], position: Self.Position) -> List<Candidate> uses nothing
  fits(self, lineup: Self.Lineup) -> Bool uses nothing
}

pub fn all_fit<M: Marking>(marks: [M], lineup: M.Lineup) -> Bool {
  marks.all(mark => mark.fits(lineup))
}

pub fn is_possible<M: Marking>(marks: [M]) -> Bool {
  M.lineups.any(lineup => all_fit(marks, lineup))
}

spec fn rules_out<M: Marking>(marks: [M], other: M) -> Bool {
  every lineup in M.lineups { not (other.fits(lineup) and all_fit(marks, lineup)) }
}

// The lineups that the marks leave open.
pub fn left_by<M: Marking>(marks: [M]) -> List<M.Lineup> {
  claim result.is_empty() == not is_possible(marks)
  claim every lineup: M.Lineup {
    result.has(lineup) == (M.lineups.has(lineup) and all_fit(marks, lineup))
  }

  M.lineups.filter(lineup => all_fit(marks, lineup))
}

// The newest mark always wins, and any older one that can't stand beside it is rubbed out.
pub fn add<M: Marking>(edit marks: List<M>, mark: M) {
  claim marks.last() == mark and is_possible(marks)
  claim every kept in marks { kept == mark or (old marks).has(kept) }

  // Nothing is rubbed out if some lineup fits the old marks and the new one too.
  claim every lineup in M.lineups {
    if all_fit(old marks, lineup) and mark.fits(lineup) {
      every older in old marks { marks.has(older) }
    }
  }

  // Otherwise, a mark only goes if it can't stand beside those that stay.
  claim every older in old marks { marks.has(older) or rules_out(marks, older) }

  var kept: List<M> = [mark]
  for index, older in reverse marks {
    invariant kept.has(mark) and every one in kept { one == mark or marks.has(one) }
    invariant every seen in marks[index..] { kept.has(seen) or rules_out(kept, seen) }

    with_older = [older] + kept

    // A lineup that fits the old marks and the new one shows that the older mark can stay.
    prove every lineup in M.lineups {
      if all_fit(marks, lineup) and mark.fits(lineup) { all_fit(with_older, lineup) }
    }

    if older != mark and is_possible(with_older) { kept = with_older }
  }

  marks = kept
}

// Rubs out each mark that the truth goes against.
pub fn correct<M: Marking>(edit marks: List<M>, truth: M.Lineup) {
  claim all_fit(marks, truth)
  claim every mark: M {
    marks.has(mark) == ((old marks).has(mark) and mark.fits(truth))
  }

  marks.retain(mark => mark.fits(truth))
}

// Adds a mark that's true of `truth`. If there's no room for it, it's the wrong marks that give
// way.
pub fn add_advised<M: Marking>(edit marks: List<M>, mark: M, truth: M.Lineup) {
  proved require M.lineups.has(truth)
  claim marks.has(mark) and is_possible(marks)
  claim every kept in marks { kept == mark or (old marks).has(kept) }
  claim every older in old marks {
    if mark.fits(truth) and older.fits(truth) { marks.has(older) }
  }

  if not is_possible(marks + [mark]) { correct(edit marks, truth) }
  add(edit marks, mark)
}

// Makes a settled position open again, by rubbing out the latest marks that settle it.
pub fn reopen<M: Marking>(edit marks: List<M>, position: M.Position) {
  claim is_possible(marks) and every left in marks { (old marks).has(left) }

  var kept = List<M>()
  for mark in marks {
    var with_mark = copy kept
    add(edit with_mark, mark)
    if M.who_is_at(left_by(with_mark), position).size > 1 { kept = with_mark }
  }

  marks = kept
}
