import ./rules/runoff
import ./rules/samples { comeback_losers }

fn said(clue: Clue) -> Text { sentence(clue, [comeback_losers()]) }

fn of_ada(habit: Habit) -> Text { said(:about(0, habit)) }

test "gossip about one voter says what its habit means" {
  expect of_ada(:exactly(samples.ballot("GVBS")))
    == "Ada voted Goat, Vicar, Baker, Squire, out loud."
  expect of_ada(:puts(:baker, :last)) == "Ada put the Baker last, over a stale scone."
  expect of_ada(:avoids(:goat, :first)) == "Ada certainly didn't put the Goat first."
  expect of_ada(:prefers(:goat, :vicar)) == "Ada ranked the Goat somewhere above the Vicar."
  expect of_ada(:just_above(:goat, :vicar)) == "Ada ranked the Goat directly above the Vicar."
  expect of_ada(:top_two(:baker, :goat))
    == "Ada had the Baker and the Goat as top two, in some order."
  expect of_ada(:at_an_end(:goat)) == "Ada has strong views, and put the Goat either first or last."
  expect of_ada(:counts_for(1, :goat)) == "Ada's ballot counted for the Goat in round 2."
  expect of_ada(:moves_to(1, :goat))
    == "Ada's ballot moved to the Goat when the Squire dropped out."
}

test "gossip about the count names the right round, and that round's loser" {
  expect [0, 1, 2].map(round => of_ada(:counts_for(round, :baker)))
    == ["1", "2", "3"].map(number => "Ada's ballot counted for the Baker in round {number}.")
  expect of_ada(:moves_to(0, :baker))
    == "Ada's ballot moved to the Baker when the Vicar dropped out."
}

test "gossip about neighbors says what its link means" {
  links: List<Link> = [
    :copies, :reverses, :swaps_top_two, :swaps_bottom_two, :agrees_on(:third), :agrees_nowhere,
    :favorite_is_last,
  ]
  expect links.map(link => said(:between(2, link, 1))) == [
    "Cora peeked, and copied Bert's ballot exactly.",
    "Out of spite, Cora voted the exact reverse of Bert.",
    "Cora copied Bert, but swapped the top two.",
    "Cora copied Bert, but swapped the bottom two.",
    "Cora and Bert had the same third choice.",
    "Cora and Bert disagreed at all four ranks, as usual.",
    "Cora's first choice was Bert's last.",
  ]
}

test "a total says how many, and where" {
  expect said(:total(:lane(:pond), :puts(:goat, :last), 0))
    == "Nobody on Pond Row put the Goat last."
  expect said(:total(:lane(:mill), :puts(:goat, :last), 1))
    == "Exactly 1 person on Mill Lane put the Goat last."
  expect said(clue.tally(0, :first_out, 2))
    == "Exactly 2 people in the village counted for the Vicar in round 1."
}

test "while the names are missing, no sentence has one that its clue doesn't" {
  clues: List<Clue> = [
    :about(0, :moves_to(0, :goat)),
    :about(0, :moves_to(1, :baker)),
    clue.tally(1, :second_out, 3),
    :total(:village, :moves_to_row(0, :runner_up), 1),
    :order_of_losers,
  ]
  expect clues.map(one => sentence(one, runoff.all_orders)) == [
    "Ada's ballot moved to the Goat between rounds 1 and 2.",
    "Ada's ballot moved to the Baker between rounds 2 and 3.",
    "Exactly 3 people in the village counted for the second out in round 2.",
    "Exactly 1 person in the village moved to the runner-up between rounds 1 and 2.",
    "The losers went out as you name them, with no ties.",
  ]
}

test "a ballot's whereabouts are given a round at a time" {
  choices = [samples.ballot("SVBG"), samples.ballot("SVGB")]
  expect whereabouts(0, choices, [[:squire, :vicar, :baker]])
    == "Ada's ballot. Round 1: the Squire. Round 2: the Vicar. Round 3: the Baker or the Goat."
}

expect pieces("Goat, the Baker's Goat.")
  == [:name(:goat), :plain(", the "), :name(:baker), :plain("'s "), :name(:goat), :plain(".")]
