// A hint in two strengths: a nudge that says where to look, and then the reasoning.
import ./rules/clue { Clue, Habit }
import ./rules/fate { Fate }
import ./rules/hint { Deduction, Hint, SharedAdvice }
import ./rules/marks { Mark, Tool }
import ./rules/options { answer_for }
import ./rules/runoff { Round }
import ./rules/sheet { Sheet }
import ./rules/village { Group, lane_of, name_of }
import ./words { deed, listed, names, the, the_row }

pub fn nudge(hint: Hint, sheet: Sheet) -> Text {
  found = match hint {
    :mistake(voter) => return "There's a wrong mark somewhere on {lane_of(voter).title}."
    :deduction(found) => found
  }

  match found.clue {
    some(:between(one, _, other)) => "Compare {name_of(one)}'s ballot with {name_of(other)}'s."
    some(:total(:lane(lane), habit, _)) => "Who on {lane.title} {deed(habit, sheet.orders())}?"
    some(:total(:village, habit, _)) => "Who {deed(habit, sheet.orders())}?"
    else => "There's more to be had from the gossip about {names(hint.voters())}."
  }
}

pub fn explanation(hint: Hint, sheet: Sheet) -> Text {
  match hint {
    :mistake(voter) => "{name_of(voter)}'s row has a mark that isn't true."
    :deduction(found) => "{reason(found, sheet)} {conclusion(found)}"
  }
}

fn reason(found: Deduction, sheet: Sheet) -> Text {
  clue = found.clue
    else return "The gossip about {name_of(found.advice[0].voter)} is enough, with what you've marked."
  :total(group, habit, total) = clue
    else return "{words.sentence(clue, sheet.orders())} Use the marks and the gossip in both rows."
  premise = "{source(habit, group, sheet)}{words.sentence(clue, sheet.orders())}"
  if total == 0 { return premise }

  answers = found.known.map(choices => answer_for(choices, habit, sheet.orders()))
  sure = group.voters().filter(voter => answers[voter] == :yes)
  possible = group.voters().filter(voter => answers[voter] != :no)
  if sure.size == total {
    "{premise} By your marks and the gossip, {names(sure)} did, so nobody else did."
  } else {
    "{premise} By your marks and the gossip, it can only have been {names(possible)}."
  }
}

// Says where a total comes from, if it isn't written on the page.
fn source(habit: Habit, group: Group, sheet: Sheet) -> Text {
  match (group, habit) {
    (:village, :counts_for_row(round, fate)) => mending(sheet, round, fate)
    (:village, :moves_to_row(round, fate)) => mending(sheet, round, fate)
      + mending(sheet, round + 1, fate)
      + "Compare {the_row(fate, sheet.orders())}'s votes in rounds {round + 1} and {round + 2}. "
    else => ""
  }
}

fn mending(sheet: Sheet, round: Round, fate: Fate) -> Text {
  if sheet.number(round, fate) is not none { return "" }
  votes = sheet.mended().number(round, fate) else panic("a hint used a number that isn't known")
  "The sheet only works if {the_row(fate, sheet.orders())} had {votes} in round {round + 1}. "
}

fn conclusion(found: Deduction) -> Text {
  "So " + found.shared_advice().map(marks_in_words).join(" ")
}

fn marks_in_words(shared: SharedAdvice) -> Text {
  (placed, crossed) = (spots(shared.marks, :place), spots(shared.marks, :cross))
  var deeds = List<Text>()
  if not placed.is_empty() { deeds.push("put {listed(placed)}") }
  if not crossed.is_empty() { deeds.push("didn't put {listed(crossed, by: "or")}") }
  "{names(shared.voters)} {deeds.join(", and ")}."
}

fn spots(marks: [Mark], tool: Tool) -> List<Text> {
  marks.filter(mark => mark.tool == tool).map(mark => "{the(mark.candidate)} {mark.rank.name}")
}
