// What the player has marked of the losers' names, on a sheet that has lost them.
import json { Json }
import ./ballot { Candidate }
import ./marks { Tool }
import ./runoff { Losers, Round, all_orders }

pub const loser_faces: List<Candidate> = [:baker, :squire, :vicar]

// That a candidate went out in a round, or that they didn't.
pub data NameMark { tool: Tool, round: Round, candidate: Candidate } where candidate != :goat

pub fn NameMark.fits(self, losers: Losers) -> Bool {
  (losers[@round] == @candidate) == (@tool == :place)
}

fn is_possible(marks: [NameMark]) -> Bool {
  all_orders.any(losers => marks.all(mark => mark.fits(losers)))
}

spec fn rules_out(marks: [NameMark], other: NameMark) -> Bool {
  every losers in all_orders {
    not (other.fits(losers) and marks.all(mark => mark.fits(losers)))
  }
}

// The marks on all three rows, oldest first. They behave as those of one ballot do.
pub type Names { pub readonly marks: List<NameMark> }
  // However they're marked, each loser can still be given one row.
  claim is_possible(@marks)

pub Names is Json

pub fn Names.blank() -> Names { Names { marks: [] } }

pub fn Names.allows(self, losers: Losers) -> Bool { @marks.all(mark => mark.fits(losers)) }

// The orders that the marks leave open.
pub fn Names.orders(self) -> List<Losers> {
  claim not result.is_empty()
  claim every losers: Losers {
    result.has(losers) == (all_orders.has(losers) and @allows(losers))
  }

  all_orders.filter(losers => @allows(losers))
}

// The candidates who go out in this round in at least one of the orders.
pub fn losers_in(orders: [Losers], round: Round) -> List<Candidate> {
  loser_faces.filter(candidate => orders.any(losers => losers[round] == candidate))
}

// The newest mark always wins, and any older one that can't stand beside it is rubbed out.
pub fn Names.add(edit self, mark: NameMark) {
  claim @marks.last() == mark
  claim every kept in @marks { kept == mark or old @marks.has(kept) }

  // Nothing is rubbed out if some order fits the old marks and the new one too.
  claim every losers in all_orders {
    if old @allows(losers) and mark.fits(losers) {
      every older in old @marks { @marks.has(older) }
    }
  }

  // Otherwise, a mark only goes if it can't stand beside those that stay.
  claim every older in old @marks { @marks.has(older) or rules_out(@marks, older) }

  var kept: List<NameMark> = [mark]
  for index, older in reverse @marks {
    invariant kept.has(mark) and every one in kept { one == mark or @marks.has(one) }
    invariant every seen in @marks[index..] { kept.has(seen) or rules_out(kept, seen) }

    with_older = [older] + kept
    prove every losers in all_orders {
      if @allows(losers) and mark.fits(losers) { with_older.all(one => one.fits(losers)) }
    }

    if older != mark and is_possible(with_older) { kept = with_older }
  }

  @marks = kept
}

pub fn Names.rub_out(edit self, mark: NameMark) { @marks.retain(other => other != mark) }

// Makes the mark, or rubs it out if it's already there.
pub fn Names.toggle(edit self, mark: NameMark) {
  if @marks.has(mark) { @rub_out(mark) } else { @add(mark) }
}

// Rubs out each mark that this order goes against.
pub fn Names.correct(edit self, truth: Losers) {
  claim @allows(truth)
  claim every mark: NameMark {
    @marks.has(mark) == (old @marks.has(mark) and mark.fits(truth))
  }

  @marks.retain(mark => mark.fits(truth))
}

// Adds a mark that's true of `truth`. If there's no room for it, it's the wrong marks that give
// way.
pub fn Names.add_advised(edit self, mark: NameMark, truth: Losers) {
  proved require all_orders.has(truth)
  claim @marks.has(mark)
  claim every kept in @marks { kept == mark or old @marks.has(kept) }
  claim every older in old @marks {
    if mark.fits(truth) and older.fits(truth) { @marks.has(older) }
  }

  if not is_possible(@marks + [mark]) { @correct(truth) }
  @add(mark)
}

// Makes a settled row open again, by rubbing out the latest marks that settle it.
pub fn Names.reopen(edit self, round: Round) {
  var kept = Names.blank()
  for mark in @marks {
    var with_mark = copy kept
    with_mark.add(mark)
    if losers_in(with_mark.orders(), round).size > 1 { kept = with_mark }
  }

  self = kept
}
