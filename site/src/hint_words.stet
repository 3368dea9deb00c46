// A hint in two strengths: a nudge that says where to look, and then the reasoning.
import ./rules/advice { Advice, SharedAdvice, by_voter }
import ./rules/ballot { all_ballots }
import ./rules/clue { Clue, Habit, HabitClue }
import ./rules/deduction { Deduction }
import ./rules/fate { Fate, out_in }
import ./rules/hint { Hint }
import ./rules/marking { Tool }
import ./rules/marks { Mark }
import ./rules/names { NameMark, loser_faces, losers_in }
import ./rules/options { Options, answer_for }
import ./rules/runoff { Losers, Round, round_count }
import ./rules/sheet { Sheet }
import ./rules/solver { supposing }
import ./rules/village { Group, Voter, lane_of, name_of }
import ./words { deed, listed, listed_voters, the, the_row }

pub fn nudge(hint: Hint) -> Text {
  found = match hint {
    :mistake(voter) => return "There's a wrong mark somewhere on {lane_of(voter).title}."
    :wrong_name => return "There's a wrong mark somewhere on the tally sheet."
    :deduction(found) => found
  }

  match found.step {
    :on_ballots(_, _) => where_to_look(found)
    :on_name(_, _) => "A name can be ruled out. {where_to_look(found)}"
  }
}

fn where_to_look(found: Deduction) -> Text {
  match found.step.clue() {
    some(:about(voter, _)) => "Look at the gossip about {name_of(voter)}."
    some(:between(one, _, other)) => "Compare {name_of(one)}'s ballot with {name_of(other)}'s."
    some(:total(:lane(lane), habit, _)) => "Who on {lane.title} {deed(habit, found.orders)}?"
    some(:total(:village, habit, _)) => "Who {deed(habit, found.orders)}?"
    else => "There's more to be had from the gossip about {name_of(found.step.rests_on()[0])}."
  }
}

pub fn explanation(hint: Hint, sheet: Sheet) -> Text {
  found = match hint {
    :mistake(voter) => return "{name_of(voter)}'s row has a mark that isn't true."
    :wrong_name => return "The losers' names have a mark that isn't true."
    :deduction(found) => found
  }

  names_used(found.orders, sheet) + match found.step {
    :on_ballots(none, advice) => "The gossip about {name_of(advice[0].voter)} is enough, with what you've marked. {conclusion(advice)}"
    :on_ballots(some(clue), advice) => "{reason(clue, found, sheet)} {conclusion(advice)}"
    :on_name(given, cross) => "{reason_against(cross, given, found, sheet)} So {row_of(cross.round)} wasn't {the(cross.candidate)}."
  }
}

fn row_of(round: Round) -> Text { "the {out_in(round).title.lower_ascii()}" }

// Says what the step takes from the player's marks on the names, if anything.
fn names_used(orders: [Losers], sheet: Sheet) -> Text {
  if orders.size == sheet.orders().size { return "" }
  var named = List<Text>(), crossed = List<Text>()
  for round in 0..round_count {
    left = losers_in(orders, round)
    if left is [only] { named.push("{the(only)} as {row_of(round)}") }
    for face in loser_faces {
      if not left.has(face) { crossed.push("{the(face)} as {row_of(round)}") }
    }
  }

  if named.is_empty() {
    "You've ruled out {listed(crossed)}. "
  } else {
    "You've named {listed(named)}. "
  }
}

fn reason(clue: Clue, found: Deduction, sheet: Sheet) -> Text {
  premise = quote(clue, found.orders, sheet)
  :total(group, habit, total) =
    clue else return "{premise} Use the marks and the gossip in both rows."
  if total == 0 { return premise }

  (sure, possible) = doers(found.known, group, habit, found.orders)
  if sure.size == total {
    "{premise} By your marks and the gossip, {listed_voters(sure)} did, so nobody else did."
  } else {
    "{premise} By your marks and the gossip, it can only have been {listed_voters(possible)}."
  }
}

// Says what would go wrong if the name were right.
fn reason_against(cross: NameMark, given: HabitClue, found: Deduction, sheet: Sheet) -> Text {
  supposed = supposing(found.orders, cross.round, cross.candidate)
  trouble: Text = match given {
    :about(_, habit) if answer_for(all_ballots, habit, supposed) == :no => "no ballot could have"
    :about(voter, _) => "by your marks and the gossip, {name_of(voter)}'s can't have"
    :total(group, habit, total) => {
      (sure, possible) = doers(found.known, group, habit, supposed)
      "by your marks and the gossip, "
        + if sure.size > total {
          "{listed_voters(sure)} did, which is too many"
        } else if possible.is_empty() {
          "nobody could have"
        } else {
          "only {listed_voters(possible)} could have, which is too few"
        }
    }
  }

  "{quote(given.clue(), found.orders, sheet)} If {row_of(cross.round)} was {the(cross.candidate)}, then {trouble}."
}

// Those who are sure to have the habit, and those who may have it.
fn doers(
  known: Options,
  group: Group,
  habit: Habit,
  orders: [Losers],
) -> (List<Voter>, List<Voter>) {
  answers = known.map(choices => answer_for(choices, habit, orders))
  (
    group.voters().filter(voter => answers[voter] == :yes),
    group.voters().filter(voter => answers[voter] != :no),
  )
}

// Gossip is quoted as it's printed, but a row of the sheet goes by its name, if that's been marked.
fn quote(clue: Clue, orders: [Losers], sheet: Sheet) -> Text {
  :total(:village, habit, _) = clue else return words.sentence(clue, sheet.orders())
  source(habit, orders, sheet) + words.sentence(clue, orders)
}

// Says where a total comes from, if it isn't written on the page.
fn source(habit: Habit, orders: [Losers], sheet: Sheet) -> Text {
  match habit {
    :counts_for_row(round, fate) => mending(sheet, round, fate, orders)
    :moves_to_row(round, fate) => mending(sheet, round, fate, orders)
      + mending(sheet, round + 1, fate, orders)
      + "Compare {the_row(fate, orders)}'s votes in rounds {round + 1} and {round + 2}. "
    else => ""
  }
}

fn mending(sheet: Sheet, round: Round, fate: Fate, orders: [Losers]) -> Text {
  if sheet.number(round, fate) is not none { return "" }
  votes = sheet.mended().number(round, fate) else panic("a hint used a number that isn't known")
  "The sheet only works if {the_row(fate, orders)} had {votes} in round {round + 1}. "
}

fn conclusion(advice: [Advice]) -> Text { "So " + by_voter(advice).map(marks_in_words).join(" ") }

fn marks_in_words(shared: SharedAdvice) -> Text {
  (placed, crossed) = (spots(shared.marks, :place), spots(shared.marks, :cross))
  var deeds = List<Text>()
  if not placed.is_empty() { deeds.push("put {listed(placed)}") }
  if not crossed.is_empty() { deeds.push("didn't put {listed(crossed, by: "or")}") }
  "{listed_voters(shared.voters)} {deeds.join(", and ")}."
}

fn spots(marks: [Mark], tool: Tool) -> List<Text> {
  marks.filter(mark => mark.tool == tool).map(mark => "{the(mark.candidate)} {mark.rank.name}")
}
