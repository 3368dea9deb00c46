// Puts clues into English. Each sentence says just what its clue does, with a little color.
import ./rules/ballot { Ballot, Candidate, Rank }
import ./rules/clue { Clue, Habit, Link }
import ./rules/fate { Fate, out_in }
import ./rules/runoff { Losers, Round, round_count }
import ./rules/trail { piles_in }
import ./rules/village { Group, Voter, name_of }

pub fn the(candidate: Candidate) -> Text { "the {candidate.title}" }

// A row of the sheet goes by its candidate only if that's the same in all of the orders.
pub fn the_row(fate: Fate, orders: [Losers]) -> Text {
  fate.settled(orders).map(the) else "the {fate.title.lower_ascii()}"
}

// `orders` are those that the reader knows to be open. Nothing is said that would narrow them.
pub fn sentence(clue: Clue, orders: [Losers]) -> Text {
  match clue {
    :about(voter, habit) => about(name_of(voter), habit, orders)
    :between(voter, link, neighbor) => between(name_of(voter), link, name_of(neighbor))
    :total(group, habit, 0) => "Nobody {place_of(group)} {deed(habit, orders)}."
    :total(group, habit, total) =>
      "Exactly {total.with_noun("person", "people")} {place_of(group)} {deed(habit, orders)}."
    :order_of_losers => if orders is [losers] {
      "Out went {losers.map(the).join(", then ")}, with no ties."
    } else {
      "The losers went out as you name them, with no ties."
    }
  }
}

fn place_of(group: Group) -> Text {
  match group {
    :village => "in the village"
    :lane(lane) => "on {lane.title}"
  }
}

// What someone with the habit did, in words that can follow any subject.
pub fn deed(habit: Habit, orders: [Losers]) -> Text {
  match habit {
    :exactly(ballot) => "voted " + Rank.all.map(rank => Text(ballot.at(rank).title)).join(", ")
    :puts(candidate, rank) => "put {the(candidate)} {rank.name}"
    :avoids(candidate, rank) => "didn't put {the(candidate)} {rank.name}"
    :prefers(upper, lower) => "ranked {the(upper)} somewhere above {the(lower)}"
    :just_above(upper, lower) => "ranked {the(upper)} directly above {the(lower)}"
    :top_two(one, other) => "had {the(one)} and {the(other)} as top two, in some order"
    :at_an_end(candidate) => "put {the(candidate)} either first or last"
    :counts_for(round, candidate) => "counted for {the(candidate)} in round {round + 1}"
    :moves_to(round, candidate) => "moved to {the(candidate)} {after(round, orders)}"
    :counts_for_row(round, fate) => "counted for {the_row(fate, orders)} in round {round + 1}"
    :moves_to_row(round, fate) => "moved to {the_row(fate, orders)} {after(round, orders)}"
  }
}

fn after(round: Round, orders: [Losers]) -> Text {
  loser = out_in(round).settled(orders) else return "between rounds {round + 1} and {round + 2}"
  "when {the(loser)} dropped out"
}

fn about(name: Str, habit: Habit, orders: [Losers]) -> Text {
  did = deed(habit, orders)
  match habit {
    :exactly(_) => "{name} {did}, out loud."
    :puts(candidate, rank) => "{name} {did}, {motive(candidate, rank)}."
    :avoids(_, _) => "{name} certainly {did}."
    :at_an_end(_) => "{name} has strong views, and {did}."
    :counts_for(_, _) | :moves_to(_, _) => "{name}'s ballot {did}."
    else => "{name} {did}."
  }
}

table motive(candidate: Candidate, rank: Rank) -> Str {
  :baker  | :first  => "hoping for buns"
  :baker  | :second => "on an empty stomach"
  :baker  | :third  => "since the loaves shrank"
  :baker  | :last   => "over a stale scone"
  :squire | :first  => "with the rent due"
  :squire | :second => "out of habit"
  :squire | :third  => "and still doffs a cap"
  :squire | :last   => "over a right of way"
  :vicar  | :first  => "just in case"
  :vicar  | :second => "after some soul-searching"
  :vicar  | :third  => "after Sunday's sermon"
  :vicar  | :last   => "on account of the bells"
  :goat   | :first  => "as a joke"
  :goat   | :second => "admiring the beard"
  :goat   | :third  => "never dreaming it mattered"
  :goat   | :last   => "in memory of the roses"
}

fn between(name: Str, link: Link, neighbor: Str) -> Text {
  match link {
    :copies => "{name} peeked, and copied {neighbor}'s ballot exactly."
    :reverses => "Out of spite, {name} voted the exact reverse of {neighbor}."
    :swaps_top_two => "{name} copied {neighbor}, but swapped the top two."
    :swaps_bottom_two => "{name} copied {neighbor}, but swapped the bottom two."
    :agrees_on(rank) => "{name} and {neighbor} had the same {rank.name} choice."
    :agrees_nowhere => "{name} and {neighbor} disagreed at all four ranks, as usual."
    :favorite_is_last => "{name}'s first choice was {neighbor}'s last."
  }
}

// Where a voter's ballot may be in each round, if it's one of `choices`.
pub fn whereabouts(voter: Voter, choices: [Ballot], orders: [Losers]) -> Text {
  rounds = List.filled_by(
    round_count,
    round => "Round {round + 1}: {listed(piles_in(choices, round, orders).map(the), by: "or")}.",
  )

  "{name_of(voter)}'s ballot. {rounds.join(" ")}"
}

pub type Piece = plain(Text) | name(Candidate)

// Cuts a text at the candidates' names, so that each can be shown in their own color.
pub fn pieces(text: Str) -> List<Piece> {
  for candidate in Candidate.all {
    (before, some(after)) = text.cut_text(candidate.title) else continue
    return pieces(before) + [Piece.name(candidate)] + pieces(after)
  }

  if text.is_empty() { [] } else { [:plain(text)] }
}

// Joins items as in "Ada, Bert and Cora".
pub fn listed(items: [Text], by: Str = "and") -> Text {
  last = items.last() else return ""
  if items.size == 1 { last } else { "{items[..items.size - 1].join(", ")} {by} {last}" }
}

pub fn listed_voters(voters: [Voter]) -> Text { listed(voters.map(voter => Text(name_of(voter)))) }
