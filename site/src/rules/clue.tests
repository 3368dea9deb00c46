import ./ballot { all_ballots }
import ./samples { comeback, comeback_losers, spell }

fn fitting(habit: Habit) -> Text {
  spell(all_ballots.filter(ballot => habit.fits(ballot, comeback_losers())))
}

test "each habit picks out just the ballots that it describes" {
  expect fitting(:exactly(samples.ballot("GVBS"))) == "GVBS"
  expect fitting(:puts(:goat, :third)) == "BSGV BVGS SBGV SVGB VBGS VSGB"
  expect fitting(:avoids(:goat, :first)).split(' ').list().size == 18
  expect not fitting(:avoids(:goat, :first)).contains(" G")
  expect fitting(:prefers(:goat, :baker))
    == "GBSV GBVS GSBV GSVB GVBS GVSB SGBV SGVB SVGB VGBS VGSB VSGB"
  expect fitting(:just_above(:goat, :baker)) == "GBSV GBVS SGBV SVGB VGBS VSGB"
  expect fitting(:top_two(:goat, :vicar)) == "GVBS GVSB VGBS VGSB"
  expect fitting(:at_an_end(:goat)) == "BSVG BVSG GBSV GBVS GSBV GSVB GVBS GVSB SBVG SVBG VBSG VSBG"
}

test "habits that mention the count follow the Vicar out first, and then the Squire" {
  expect fitting(:counts_for(1, :goat)) == "GBSV GBVS GSBV GSVB GVBS GVSB VGBS VGSB"
  expect fitting(:counts_for(1, :vicar)) == ""
  expect fitting(:moves_to(0, :goat)) == "VGBS VGSB"
  expect fitting(:moves_to(1, :goat)) == "SGBV SGVB SVGB VSGB"
}

test "a habit about a row of the sheet is about whoever met that fate" {
  (fate, candidate) = each(
    (Fate.first_out, Candidate.vicar),
    (Fate.second_out, Candidate.squire),
    (Fate.runner_up, Candidate.baker),
    (Fate.goat, Candidate.goat),
  )

  round = each(0, 1, 2)
  expect fitting(:counts_for_row(round, fate)) == fitting(:counts_for(round, candidate))
  expect fitting(:moves_to_row(round, fate)) == fitting(:moves_to(round, candidate))
}

// "Counted for the Baker in round 2" and "moved to the Baker between rounds 1 and 2", read plainly.
test "gossip about the count means the same, whoever went out when" {
  (losers, candidate) = (each(runoff.all_orders), each(Candidate.all))
  for paper in all_ballots {
    ranked = Rank.all.map(rank => paper.at(rank))
    piles = [0, 1, 2].map(round => ranked.first_where(it => not losers[..round].has(it)))
    for round in 0..3 {
      expect Habit.counts_for(round, candidate).fits(paper, losers) == (piles[round] == candidate)
    }

    for round in 0..2 {
      expect Habit.moves_to(round, candidate).fits(paper, losers)
        == (piles[round] != candidate and piles[round + 1] == candidate)
    }
  }
}

fn linked(link: Link) -> Text {
  spell(all_ballots.filter(other => link.fits(samples.ballot("BSVG"), other)))
}

test "each link picks out just the ballots that it describes" {
  expect linked(:copies) == "BSVG"
  expect linked(:reverses) == "GVSB"
  expect linked(:swaps_top_two) == "SBVG"
  expect linked(:swaps_bottom_two) == "BSGV"
  expect linked(:agrees_on(:second)) == "BSGV BSVG GSBV GSVB VSBG VSGB"
  expect linked(:agrees_nowhere) == "GBSV GVBS GVSB SBGV SGBV SVGB VBGS VGBS VGSB"
  expect linked(:favorite_is_last) == "GSVB GVSB SGVB SVGB VGSB VSGB"
}

fn is_true(clue: Clue) -> Bool { clue.holds(comeback(), comeback_losers()) }

test "a total is exact, and is taken over its own group" {
  expect is_true(tally(1, :goat, 4)) and not is_true(tally(1, :goat, 3))
  expect is_true(head_to_head(:baker, :squire, 7)) and not is_true(head_to_head(:squire, :baker, 7))
  expect is_true(:total(:lane(:mill), :puts(:goat, :last), 2))
  expect is_true(:total(:lane(:pond), :puts(:goat, :last), 0))
}

test "a link reads from the first voter to the second" {
  expect is_true(:between(2, :favorite_is_last, 1))
  expect not is_true(:between(1, :favorite_is_last, 2))
}
