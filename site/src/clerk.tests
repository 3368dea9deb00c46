// A plain model of the count that's watched. It strikes each loser off every paper and reads the
// top names, and shares no code with the rules or the commentary.
import ./rules/ballot { Ballot }

// One scene: what's said, the number on each podium, and who has been stamped out.
pub data Still { said: Text, totals: List<Text>, out: List<Text> }

fn joined(items: [Text]) -> Text {
  if items.size == 1 { return items[0] }
  items[..items.size - 1].join(", ") + " and " + items[items.size - 1]
}

// The scenes from the opening of the box to the result.
pub fn watch(ballots: [Ballot]) -> List<Still> {
  everyone: List<Text> = ["Baker", "Squire", "Vicar", "Goat"]
  var papers: List<List<Text>> =
    ballots.map(it => [it.first, it.second, it.third, it.last].map(one => Text(one.title)))
  var stills = List<Still>(), opening = "Round 1. Each ballot goes to its first choice."
  for round in 1..=3 {
    standing = everyone.filter(name => papers[0].has(name))
    piles = Map.of(standing, name => (name, papers.count(paper => paper[0] == name)))
    totals = everyone.map(name => piles.get(name).map(size => "{size}") else "")
    out = everyone.filter(name => not standing.has(name))
    stills.push(Still { said: opening, totals, out })

    fewest = piles.values().min() else panic("nobody is standing")
    lowest = standing.filter(name => piles.get(name) == fewest)
    if lowest.size > 1 {
      tied = joined(lowest.map(name => "the {name}"))
      said = "There's a tie between {tied}, and the count can't go on."
      return stills + [Still { said, totals, out }]
    }

    loser = lowest[0]
    passed_on = papers.filter(paper => paper[0] == loser).map(paper => paper[1])
    for edit paper in papers { paper.retain(name => name != loser) }
    verdict = if round == 3 {
      "The {papers[0][0]} beats the {loser} by {12 - fewest} votes to {fewest}."
    } else {
      "The {loser} has the fewest votes, with {fewest}, and drops out."
    }

    stills.push(Still {
      said: verdict,
      totals,
      out: everyone.filter(name => not papers[0].has(name)),
    })

    gains = everyone
      .filter(name => passed_on.has(name))
      .map(name => "{passed_on.count(to => to == name)} to the {name}")
    opening = if gains.is_empty() {
      "Round {round + 1}. The {loser} had no ballots to pass on."
    } else {
      "Round {round + 1}. The {loser}'s pile moves on: {joined(gains)}."
    }
  }

  stills
}
