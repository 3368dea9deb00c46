// Elections that are written by hand, for the tests of every rule.
import ./ballot { Ballot, Candidate, Rank }
import ./clue { Clue }
import ./evidence { Evidence, HeadToHead }
import ./puzzle { Puzzle }
import ./runoff { Losers }
import ./sheet { Sheet }
import ./village { Ballots }

fn candidate(initial: u8) -> Candidate {
  Candidate.all.first_where(it => it.title[0] == initial) else panic("no such candidate")
}

// Reads a ballot from its initials, such as "BGSV".
pub fn ballot(initials: Str) -> Ballot {
  Ballot {
    first: candidate(initials[0]),
    second: candidate(initials[1]),
    third: candidate(initials[2]),
    last: candidate(initials[3]),
  }
}

pub fn election(text: Str) -> Ballots { text.split(' ').list().map(word => ballot(word)) }

//          Baker  Squire  Vicar  Goat
// Round 1    5      3       1     3
// Round 2    5      3       -     4
// Round 3    5      -       -     7
pub fn comeback() -> Ballots {
  election("BSVG BVSG GBSV SGBV VGSB BGVS SVGB GSVB BSGV GVBS SGVB BVGS")
}

pub fn comeback_losers() -> Losers { [:vicar, :squire, :baker] }

// That election's whole tally sheet, and every ballot read aloud except Edie's, which is "VGSB".
pub fn all_but_edie(
  gossip: List<Clue> = [],
  head_to_heads: List<HeadToHead> = [],
  eats_names: Bool = false,
) -> Evidence {
  told =
    [0, 1, 2, 3, 5, 6, 7, 8, 9, 10, 11].map(voter => Clue.about(voter, :exactly(comeback()[voter])))
  Evidence {
    sheet: sheet.written_for(comeback(), comeback_losers(), eats_names: eats_names),
    head_to_heads,
    gossip: told + gossip,
  }
}

// The same with its names eaten, and with Edie's last choice, which makes it a puzzle.
pub fn nameless_comeback() -> Puzzle {
  given = all_but_edie(gossip: [:about(4, :puts(:baker, :last))], eats_names: true)
  Puzzle.of(given, comeback(), comeback_losers()) else panic("the sample isn't a puzzle")
}

pub fn initials(paper: Ballot) -> Text {
  Rank.all.map(rank => Text(paper.at(rank).title.first_bytes(1))).join("")
}

// Lists ballots by their initials, as in "BGSV GBSV".
pub fn spell(ballots: [Ballot]) -> Text { ballots.map(paper => initials(paper)).sorted().join(" ") }

// Writes the rounds as in "5 3 1 3 / 5 3 4 / 5 7", with a "?" for each hole.
pub fn spell_sheet(sheet: Sheet) -> Text {
  rounds = [0, 1, 2].map(round => {
    standing = sheet.rows().filter(fate => fate.is_standing(round))
    standing.map(fate => sheet.number(round, fate).map(n => "{n}") else "?").join(" ")
  })

  rounds.join(" / ")
}
