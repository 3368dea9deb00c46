// What the returning officer says during the count.
import ./rules/ballot { Candidate }
import ./rules/evidence { Evidence }
import ./rules/marks { Entry }
import ./rules/replay { Scene }
import ./rules/runoff { Round, dropouts, votes }
import ./rules/village { Ballots, voter_count }
import ./words { listed, the }

pub fn announcement(scene: Scene, ballots: Ballots) -> Text {
  losers = dropouts(ballots)
  match scene {
    :sealed => "The polls have closed, and there are twelve ballots in the box."
    :sorted(0) => "Round 1. Each ballot goes to its first choice."
    :sorted(round) => "Round {round + 1}. {transfers(ballots, losers, round)}"
    :dropped(round, loser) => "The {loser.title} has the fewest votes, with {votes(ballots, losers[..round], loser)}, and drops out."
    :tied(_) => "There's a tie between {listed(weakest(ballots, losers).map(the))}, and the count can't go on."
    :won(winner) => {
      total = votes(ballots, losers[..2], winner)
      "The {winner.title} beats {the(losers[2])} by {total} votes to {voter_count - total}."
    }
    :in_office => "The Goat is duly elected mayor."
  }
}

// Says where the last loser's ballots went, at the start of this round.
fn transfers(ballots: Ballots, losers: [Candidate], round: Round) -> Text {
  loser = losers[round - 1]
  moves = Candidate.all.filter_map(candidate => {
    gain =
      votes(ballots, losers[..round], candidate) - votes(ballots, losers[..round - 1], candidate)
    if gain > 0 { some("{gain} to {the(candidate)}") } else { none }
  })

  if moves.is_empty() { return "The {loser.title} had no ballots to pass on." }
  "The {loser.title}'s pile moves on: {listed(moves)}."
}

fn weakest(ballots: Ballots, gone: [Candidate]) -> List<Candidate> {
  standing = Candidate.all.filter(candidate => not gone.has(candidate))
  fewest = standing.map(candidate => votes(ballots, gone, candidate)).min()
  standing.filter(candidate => votes(ballots, gone, candidate) == fewest)
}

// Why an entry that isn't the answer can't be. The puzzle has one answer, so there's always a
// reason. This isn't given that answer, so it can't tell an eaten name.
pub fn objection(given: Evidence, entry: Entry) -> Text {
  losers = listed(entry.named.map(the))
  broken = given.broken_by(entry.ballots, entry.named).size.with_noun("clue", "clues")
  is_in_order = dropouts(entry.ballots) == entry.named
  match (is_in_order, given.sheet.has_eaten_names()) {
    (false, false) =>
      "That isn't how it went. On the night, {losers} dropped out in that order, with no ties."
    (true, false) =>
      "The right winner, but not the right ballots. They break {broken}, marked in red."
    (false, true) => "You named {losers} to go out in that order, with no ties. Your marks break {broken}, shown in red."
    (true, true) =>
      "The losers went out as you named them, but your marks break {broken}, shown in red."
  }
}

const first_acts: List<Text> = [
  "eat the budget",
  "abolish gates",
  "declare every rose bed common land",
  "stand on the council table until the meeting was adjourned",
  "eat the petition for a recount",
  "butt the deputy mayor into the pond",
  "move the town hall to the top of the bus shelter",
  "nationalize the washing lines",
  "chew through the red tape, and then the bunting",
  "sleep through a planning dispute, which settled it",
  "appoint a cabinet of three hens",
]

pub fn epilogue(village_number: Int) -> Text {
  "Her first act was to {first_acts[(village_number - 1) % first_acts.size]}."
}
