// A hint in two strengths: a nudge that says where to look, and then the reasoning.
import ./rules/ballot { Candidate }
import ./rules/clue { Clue, Habit }
import ./rules/hint { Advice, Deduction, Hint }
import ./rules/marks { Tool }
import ./rules/options { answer_for }
import ./rules/runoff { Round }
import ./rules/sheet { Sheet }
import ./rules/village { Group, Voter, lane_of, name_of }
import ./words { deed, listed, names, the }

pub fn nudge(hint: Hint, sheet: Sheet) -> Text {
  found = match hint {
    :mistake(voter) => return "There's a wrong mark somewhere on {lane_of(voter).title}."
    :deduction(found) => found
  }

  match found.clue {
    some(:between(one, _, other)) => "Compare {name_of(one)}'s ballot with {name_of(other)}'s."
    some(:total(:lane(lane), habit, _)) => "Who on {lane.title} {deed(habit, sheet.losers)}?"
    some(:total(:village, habit, _)) => "Who {deed(habit, sheet.losers)}?"
    else => "There's more to be had from the gossip about {names(hint.voters())}."
  }
}

pub fn explanation(hint: Hint, sheet: Sheet) -> Text {
  match hint {
    :mistake(voter) => "{name_of(voter)}'s row has a mark that isn't true."
    :deduction(found) => "{reason(found, sheet)} {conclusion(hint.voters(), found.advice)}"
  }
}

fn reason(found: Deduction, sheet: Sheet) -> Text {
  clue = found.clue
    else return "The gossip about {name_of(found.advice[0].voter)} is enough, with what you've marked."
  :total(group, habit, total) = clue
    else return "{words.sentence(clue, sheet.losers)} Use the marks and the gossip in both rows."
  premise = "{source(habit, group, sheet)}{words.sentence(clue, sheet.losers)}"
  if total == 0 { return premise }

  answers = found.known.map(choices => answer_for(choices, habit, sheet.losers))
  sure = group.voters().filter(voter => answers[voter] == :yes)
  possible = group.voters().filter(voter => answers[voter] != :no)
  if sure.size == total {
    "{premise} By your marks and the gossip, {names(sure)} did, so nobody else did."
  } else {
    "{premise} By your marks and the gossip, it can only have been {names(possible)}."
  }
}

// Says where a total comes from, if it isn't written on the page.
fn source(habit: Habit, group: Group, sheet: Sheet) -> Text {
  match (group, habit) {
    (:village, :counts_for(round, candidate)) => mending(sheet, round, candidate)
    (:village, :moves_to(round, candidate)) => mending(sheet, round, candidate)
      + mending(sheet, round + 1, candidate)
      + "Compare {the(candidate)}'s votes in rounds {round + 1} and {round + 2}. "
    else => ""
  }
}

fn mending(sheet: Sheet, round: Round, candidate: Candidate) -> Text {
  if sheet.number(round, candidate) is not none { return "" }
  votes =
    sheet.mended().number(round, candidate) else panic("a hint used a number that isn't known")
  "The sheet only works if {the(candidate)} had {votes} in round {round + 1}. "
}

fn conclusion(voters: [Voter], advice: [Advice]) -> Text {
  if voters.size > 1 {
    return "For {names(voters)}, place each face in a solid ring and cross out each in a dotted one."
  }

  (placed, crossed) = (spots(advice, :place), spots(advice, :cross))
  var deeds = List<Text>()
  if not placed.is_empty() { deeds.push("put {listed(placed)}") }
  if not crossed.is_empty() { deeds.push("didn't put {listed(crossed, by: "or")}") }
  "So {names(voters)} {deeds.join(", and ")}."
}

fn spots(advice: [Advice], tool: Tool) -> List<Text> {
  advice
    .filter(one => one.mark.tool == tool)
    .map(one => "{the(one.mark.candidate)} {one.mark.rank.name}")
}
