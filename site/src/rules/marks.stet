// What the player has written on the grid.
import json { Json }
import ./ballot { Ballot, Candidate, Rank, all_ballots }
import ./names { Names }
import ./options { Options }
import ./runoff { Losers }
import ./sheet { Sheet }
import ./village { Ballots, Voter, voter_count }

pub type Tool = place | cross

// That a candidate is at a rank, or that they aren't.
pub data Mark { tool: Tool, rank: Rank, candidate: Candidate }

pub fn Mark.fits(self, ballot: Ballot) -> Bool {
  (ballot.at(@rank) == @candidate) == (@tool == :place)
}

fn is_possible(marks: [Mark]) -> Bool {
  all_ballots.any(ballot => marks.all(mark => mark.fits(ballot)))
}

spec fn rules_out(marks: [Mark], other: Mark) -> Bool {
  every paper in all_ballots {
    not (other.fits(paper) and marks.all(mark => mark.fits(paper)))
  }
}

// One voter's marks, oldest first.
pub type Row { pub readonly marks: List<Mark> }
  // However it's marked, a row can still be finished as a proper ballot.
  claim is_possible(@marks)

pub Row is Json

pub fn Row.blank() -> Row { Row { marks: [] } }

// The ballots that the marks leave open.
pub fn Row.ballots(self) -> List<Ballot> {
  claim not result.is_empty()
  claim every paper: Ballot { result.has(paper) == @allows(paper) } by { ballot.is_listed(paper) }

  all_ballots.filter(paper => @allows(paper))
}

pub fn Row.allows(self, ballot: Ballot) -> Bool { @marks.all(mark => mark.fits(ballot)) }

// The candidates who are at this rank in at least one of the ballots.
pub fn candidates_at(ballots: [Ballot], rank: Rank) -> List<Candidate> {
  claim every candidate: Candidate {
    result.has(candidate) == any paper in ballots { paper.at(rank) == candidate }
  }

  Candidate.all.filter(candidate => ballots.any(ballot => ballot.at(rank) == candidate))
}

// Who's at this rank, whether the player placed them there or left nobody else who could be.
pub fn Row.settled(self, rank: Rank) -> Candidate? {
  [only] = candidates_at(@ballots(), rank) else return none
  only
}

// The newest mark always wins, and any older one that can't stand beside it is rubbed out.
pub fn Row.add(edit self, mark: Mark) {
  claim @marks.last() == mark
  claim every kept in @marks { kept == mark or old @marks.has(kept) }

  // Nothing is rubbed out if some ballot fits the row and the new mark too.
  claim every paper in all_ballots {
    if old @allows(paper) and mark.fits(paper) {
      every older in old @marks { @marks.has(older) }
    }
  }

  // Otherwise, a mark only goes if it can't stand beside those that stay.
  claim every older in old @marks { @marks.has(older) or rules_out(@marks, older) }

  var kept: List<Mark> = [mark]
  for index, older in reverse @marks {
    invariant kept.has(mark) and every one in kept { one == mark or @marks.has(one) }
    invariant every seen in @marks[index..] { kept.has(seen) or rules_out(kept, seen) }

    with_older = [older] + kept

    // A ballot that fits the old row and the new mark shows that the older mark can stay.
    prove every paper in all_ballots {
      if @allows(paper) and mark.fits(paper) { with_older.all(one => one.fits(paper)) }
    }

    if older != mark and is_possible(with_older) { kept = with_older }
  }

  @marks = kept
}

// Makes the mark, or rubs it out if it's already there.
pub fn Row.toggle(edit self, mark: Mark) {
  if @marks.has(mark) { @marks.retain(other => other != mark) } else { @add(mark) }
}

// Rubs out each mark that this ballot goes against.
pub fn Row.correct(edit self, truth: Ballot) {
  claim @allows(truth)
  claim every mark: Mark {
    @marks.has(mark) == (old @marks.has(mark) and mark.fits(truth))
  }

  @marks.retain(mark => mark.fits(truth))
}

// Adds a mark that's true of `truth`. If the row can't take it, it's the wrong marks that give way.
pub fn Row.add_advised(edit self, mark: Mark, truth: Ballot) {
  claim @marks.has(mark)
  claim every kept in @marks { kept == mark or old @marks.has(kept) }
  claim every older in old @marks {
    if mark.fits(truth) and older.fits(truth) { @marks.has(older) }
  }

  proof ballot.is_listed(truth)
  if not is_possible(@marks + [mark]) { @correct(truth) }
  @add(mark)
}

// Makes a settled rank open again, by rubbing out the latest marks that settle it.
pub fn Row.reopen(edit self, rank: Rank) {
  var kept = Row.blank()
  for mark in @marks {
    var with_mark = copy kept
    with_mark.add(mark)
    if with_mark.settled(rank) is none { kept = with_mark }
  }

  self = kept
}

// The names stay blank where the tally sheet gives them.
pub data Grid { rows: List<Row>, names: Names = Names.blank() } where rows.size == voter_count

pub Grid is Json

pub fn Grid.blank() -> Grid { Grid { rows: List.filled(voter_count, Row.blank()) } }

pub fn Grid.options(self) -> Options {
  claim every voter, row in @rows {
    every paper: Ballot { result[voter].has(paper) == row.allows(paper) }
  }

  @rows.map(row => row.ballots())
}

// The orders of the losers that the sheet and the marks leave open.
pub fn Grid.orders(self, sheet: Sheet) -> List<Losers> {
  claim not result.is_empty()
  claim every losers: Losers {
    result.has(losers)
      == (sheet.orders().has(losers) and (sheet.names is not none or @names.allows(losers)))
  }

  if sheet.names is none { @names.orders() } else { sheet.orders() }
}

pub spec fn Grid.allows(self, ballots: Ballots) -> Bool {
  every voter, row in @rows { row.allows(ballots[voter]) }
}

// The twelve ballots, once the marks leave each voter just one.
pub fn Grid.finished(self) -> Ballots? {
  claim (result is none) == @rows.any(row => row.ballots().size > 1)
  claim if result is some(ballots) {
    every voter, row in @rows { row.allows(ballots[voter]) }
  }

  // The marks leave no doubt, so the count never picks a ballot for the player.
  claim if result is some(ballots) {
    every other: Ballots {
      if @allows(other) { other == ballots }
    }
  }

  if @rows.any(row => row.ballots().size > 1) { return none }
  some(@rows.map(row => row.ballots()[0]))
}

// All that the player hands in to be counted.
pub data Entry { ballots: Ballots, named: Losers }

// The ballots and the losers' names, once there's no doubt about either.
pub fn Grid.entry(self, sheet: Sheet) -> Entry? {
  claim (result is none) == (@finished() is none or @orders(sheet).size > 1)
  claim if result is some(entry) {
    @finished() == entry.ballots and @orders(sheet) == [entry.named]
  }

  [named] = @orders(sheet) else return none
  Entry { ballots: try @finished(), named }
}
