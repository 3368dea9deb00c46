// What the player has written on the grid.
import json { Json }
import ./ballot { Ballot, Candidate, Rank, all_ballots }
import ./marking { Marking, Tool }
import ./names { NameMark, loser_faces }
import ./options { Options }
import ./runoff { Losers, Round, all_orders }
import ./sheet { Sheet }
import ./village { Ballots, Voter, voter_count }

// That a candidate is at a rank, or that they aren't.
pub data Mark { tool: Tool, rank: Rank, candidate: Candidate }

pub Mark is Marking {
  Lineup = Ballot
  Position = Rank
  lineups = all_ballots

  fn who_is_at(ballots: [Ballot], rank: Rank) -> List<Candidate> { candidates_at(ballots, rank) }

  fn fits(self, ballot: Ballot) -> Bool { (ballot.at(@rank) == @candidate) == (@tool == :place) }
}

// One voter's marks, oldest first.
pub type Row { pub readonly marks: List<Mark> }
  // However it's marked, a row can still be finished as a proper ballot.
  claim marking.is_possible(@marks)

pub Row is Json

pub fn Row.blank() -> Row { Row { marks: [] } }

// The ballots that the marks leave open.
pub fn Row.ballots(self) -> List<Ballot> {
  claim not result.is_empty()
  claim every paper: Ballot { result.has(paper) == @allows(paper) } by { ballot.is_listed(paper) }

  marking.left_by(@marks)
}

pub fn Row.allows(self, ballot: Ballot) -> Bool { marking.all_fit(@marks, ballot) }

// The candidates who are at this rank in at least one of the ballots.
pub fn candidates_at(ballots: [Ballot], rank: Rank) -> List<Candidate> {
  claim every candidate: Candidate {
    result.has(candidate) == any paper in ballots { paper.at(rank) == candidate }
  }

  Candidate.all.filter(candidate => ballots.any(ballot => ballot.at(rank) == candidate))
}

// The marks on all three of the eaten names, oldest first.
pub type Names { pub readonly marks: List<NameMark> }
  // However they're marked, each loser can still be given one row.
  claim marking.is_possible(@marks)

pub Names is Json

pub fn Names.blank() -> Names { Names { marks: [] } }

pub fn Names.allows(self, losers: Losers) -> Bool { marking.all_fit(@marks, losers) }

// The orders that the marks leave open.
pub fn Names.orders(self) -> List<Losers> {
  claim not result.is_empty()
  claim every losers: Losers {
    result.has(losers) == (all_orders.has(losers) and @allows(losers))
  }

  marking.left_by(@marks)
}

// The names stay blank where the tally sheet gives them.
pub data Grid { rows: List<Row>, names: Names = Names.blank() } where rows.size == voter_count

pub Grid is Json

pub fn Grid.blank() -> Grid { Grid { rows: List.filled(voter_count, Row.blank()) } }

// A place for one candidate, which is a voter's choice or the name of a round's loser.
pub type Slot = choice(Voter, Rank) | name(Round)

pub type GridMark = on_row(Voter, Mark) | on_names(NameMark)

// Those who can be marked there.
pub fn Slot.faces(self) -> [Candidate] {
  match self {
    :choice(_, _) => Candidate.all
    :name(_) => loser_faces
  }
}

pub fn Slot.mark(self, tool: Tool, candidate: Candidate) -> GridMark {
  require @faces().has(candidate)

  match self {
    :choice(voter, rank) => :on_row(voter, Mark { tool, rank, candidate })
    :name(round) => :on_names(NameMark { tool, round, candidate })
  }
}

pub fn Grid.has(self, wanted: GridMark) -> Bool {
  match wanted {
    :on_row(voter, mark) => @rows[voter].marks.has(mark)
    :on_names(mark) => @names.marks.has(mark)
  }
}

pub fn Grid.add(edit self, made: GridMark) {
  match made {
    :on_row(voter, mark) => marking.add(edit @rows[voter].marks, mark)
    :on_names(mark) => marking.add(edit @names.marks, mark)
  }
}

// Makes the mark, or rubs it out if it's already there.
pub fn Grid.toggle(edit self, made: GridMark) {
  if not @has(made) { return @add(made) }
  match made {
    :on_row(voter, mark) => @rows[voter].marks.retain(other => other != mark)
    :on_names(mark) => @names.marks.retain(other => other != mark)
  }
}

pub fn Grid.reopen(edit self, slot: Slot) {
  match slot {
    :choice(voter, rank) => marking.reopen(edit @rows[voter].marks, rank)
    :name(round) => marking.reopen(edit @names.marks, round)
  }
}

// Adds a mark that's true of these ballots and losers, and only wrong marks give way to it.
pub fn Grid.add_advised(edit self, made: GridMark, ballots: Ballots, losers: Losers) {
  proved require all_orders.has(losers)

  match made {
    :on_row(voter, mark) => {
      proof ballot.is_listed(ballots[voter])
      marking.add_advised(edit @rows[voter].marks, mark, ballots[voter])
    }
    :on_names(mark) => marking.add_advised(edit @names.marks, mark, losers)
  }
}

pub fn Grid.correct_row(edit self, voter: Voter, truth: Ballot) {
  marking.correct(edit @rows[voter].marks, truth)
}

pub fn Grid.correct_names(edit self, truth: Losers) { marking.correct(edit @names.marks, truth) }

pub fn Grid.options(self) -> Options {
  claim every voter, row in @rows {
    every paper: Ballot { result[voter].has(paper) == row.allows(paper) }
  }

  @rows.map(row => row.ballots())
}

// The orders of the losers that the sheet and the marks leave open.
pub fn Grid.orders(self, sheet: Sheet) -> List<Losers> {
  claim not result.is_empty()
  claim every losers: Losers {
    result.has(losers)
      == (sheet.orders().has(losers) and (not sheet.has_eaten_names() or @names.allows(losers)))
  }

  if sheet.has_eaten_names() { @names.orders() } else { sheet.orders() }
}

pub spec fn Grid.allows(self, ballots: Ballots) -> Bool {
  every voter, row in @rows { row.allows(ballots[voter]) }
}

// The twelve ballots, once the marks leave each voter just one.
pub fn Grid.finished(self) -> Ballots? {
  claim (result is none) == @rows.any(row => row.ballots().size > 1)
  claim if result is some(ballots) {
    every voter, row in @rows { row.allows(ballots[voter]) }
  }

  // The marks leave no doubt, so the count never picks a ballot for the player.
  claim if result is some(ballots) {
    every other: Ballots {
      if @allows(other) { other == ballots }
    }
  }

  if @rows.any(row => row.ballots().size > 1) { return none }
  some(@rows.map(row => row.ballots()[0]))
}

// All that the player hands in to be counted.
pub data Entry { ballots: Ballots, named: Losers }

// The ballots and the losers' names, once there's no doubt about either.
pub fn Grid.entry(self, sheet: Sheet) -> Entry? {
  claim (result is none) == (@finished() is none or @orders(sheet).size > 1)
  claim if result is some(entry) {
    @finished() == entry.ballots and @orders(sheet) == [entry.named]
  }

  [named] = @orders(sheet) else return none
  Entry { ballots: try @finished(), named }
}
