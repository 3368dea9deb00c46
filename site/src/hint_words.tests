import codec
import sha256
import ./rules/ballot { Candidate, Rank }
import ./rules/hint_expiry { applies }
import ./rules/level { Level }
import ./rules/marks { Grid }
import ./rules/puzzle { Puzzle }
import ./rules/runoff { votes }
import ./rules/samples
import ./rules/setter
import ./rules/solving { moves }

// What each hint says, for someone who follows them all.
fn walkthrough(level: Level, number: Int) -> List<Text> { all_said(setter.make(level, number)) }

fn all_said(puzzle: Puzzle) -> List<Text> {
  moves(puzzle).map(move => "{nudge(move.hint)} / {explanation(move.hint, puzzle.evidence.sheet)}")
}

test "each level's hints stay the same, word for word" {
  set_time_limit(120s)
  (level, pinned) = each(
    (Level.easy, "12e048d7caef9ac9"),
    (Level.tricky, "3b74685d98f6e2ab"),
    (Level.stubborn, "7e37d699f8ae59c5"),
    (Level.ravenous, "59754c3ca84d3d6d"),
  )
  said = List.filled_by(20, index => walkthrough(level, index + 1).join("\n")).join("\n")
  expect codec.hex(sha256.sha256(said)[..8]) == pinned
}

test "every hint can be put into words" (level: Level, number: u16) {
  set_time_limit(120s)
  expect walkthrough(level, number).all(line => line.ends_with(".") and not line.contains("  "))
}

// The explanation names just the voters who really have the habit.
fn expect_true_voters(said: Str, clue: Clue, made: Puzzle) {
  :total(group, habit, total) = clue else return
  doers = listed_voters(group.voters().filter(voter => habit.fits(made.answer[voter], made.losers)))
  expect total == 0
    or said.contains("the gossip, {doers} did, so nobody else did.")
    or said.contains("it can only have been {doers}.")
}

fn expect_true_numbers(said: Str, made: Puzzle) {
  for sentence in said.split_text("The sheet only works if ").list()[1..] {
    expect Fate.all.any(fate => [0, 1, 2].any(round => {
      number = votes(made.answer, made.losers[..round], fate.holder(made.losers))
      [Text(fate.holder(made.losers).title), fate.title.lower_ascii()].any(
        row => sentence.starts_with("the {row} had {number} in round {round + 1}.")
      )
    }))
  }
}

// In each open order that has the name, the true ballots would go wrong in just the way that's
// said.
fn expect_true_trouble(said: Str, clue: Clue, cross: NameMark, open: [Losers], made: Puzzle) {
  trouble = said.cut_text(", then ").1 else panic("the hint supposes nothing")
  for losers in open.filter(order => not cross.fits(order)) {
    expect not clue.holds(made.answer, losers)
    :total(group, habit, total) = clue else continue
    cited = group.voters().filter(voter => trouble.contains(name_of(voter)))
    doers = group.voters().filter(voter => habit.fits(made.answer[voter], losers))
    if trouble.contains("too many") {
      expect cited.size > total and cited.all(voter => doers.has(voter))
    } else {
      expect cited.size < total and doers.all(voter => cited.has(voter))
    }
  }
}

// Reads "the Baker as the first out" and "the first out wasn't the Baker" as marks.
fn read_name_marks(text: Str, tool: Tool) -> List<NameMark> {
  [0, 1, 2].flat_map(round => {
    row = ["the first out", "the second out", "the runner-up"][round]
    loser_faces
      .filter(
        it => text.contains("the {it.title} as {row}")
          or text.contains("So {row} wasn't the {it.title}.")
      )
      .map(candidate => NameMark { tool, round, candidate })
  })
}

test "the voters, numbers and names in an explanation are the true ones" (
  level: Level,
  number: u16,
) {
  set_time_limit(120s)
  made = setter.make(level, number)
  for move in moves(made) {
    said = explanation(move.hint, made.evidence.sheet)
    open = move.before.orders(made.evidence.sheet)
    :deduction(found) = move.hint else panic("a hint blamed its own marks")
    expect_true_numbers(said, made)
    match found.step {
      :on_ballots(none, _) => {}
      :on_ballots(some(used), _) => expect_true_voters(said, used, made)
      :on_name(used, cross) => expect_true_trouble(said, used.clue(), cross, open, made)
    }

    // The names that it quotes are marked, and are all that it takes for granted.
    tool: Tool = if said.starts_with("You've named") { :place } else { :cross }
    quoted = read_name_marks(said.cut_text(". ").0, tool)
    granted = made.evidence.sheet.orders().filter(losers => quoted.all(mark => mark.fits(losers)))
    expect granted == found.orders and open.all(losers => granted.has(losers))
  }
}

test "a step from gossip says whose, and what to place and to cross out" {
  said = walkthrough(:easy, 1)
  expect said[2]
    == "There's more to be had from the gossip about Finn. / The gossip about Finn is enough, with what"
      + " you've marked. So Finn put the Baker last, and didn't put the Squire first, the Vicar second or"
      + " the Goat third."
  expect said[8]
    == "Compare Kit's ballot with Lena's. / Out of spite, Kit voted the exact reverse of Lena. Use the"
      + " marks and the gossip in both rows. So Lena put the Baker first, the Vicar second and the Goat third."
}

test "a step about several voters gives each one's marks, and those with the same share a sentence" {
  said = walkthrough(:easy, 1)
  expect said[11].ends_with(
    ". So Cora and Iris didn't put the Baker first. Hugo didn't put the Baker first or the Squire second."
  )
  expect said[14].ends_with(
    ". So Cora didn't put the Goat first or the Squire last. Hugo put the Squire first and the Baker second."
  )
  expect said[16].ends_with(". So Finn and Iris put the Goat first.")
}

// Reads an explanation's last sentences as a player would, each as its voters and their marks.
pub fn read_marks(said: Str) -> List<(List<Voter>, List<Mark>)> {
  ending = said.cut_text(". So ").1 else panic("the hint has no conclusion")
  ending.split_text(". ").list().map(sentence => {
    (affirmed, denied) = sentence.cut_text("didn't put ")
    voters = Group.village.voters().filter(voter => sentence.contains(name_of(voter)))
    (voters, read_spots(affirmed, :place) + read_spots(denied else "", :cross))
  })
}

fn read_spots(text: Str, tool: Tool) -> List<Mark> {
  Rank.all.flat_map(
    rank => Candidate.all
      .filter(candidate => text.contains("the {candidate.title} {rank.name}"))
      .map(candidate => Mark { tool, rank, candidate })
  )
}

test "a hint's words give just the marks that following it makes" (level: Level, number: u16) {
  set_time_limit(120s)
  made = setter.make(level, number)
  for move in moves(made) {
    said = explanation(move.hint, made.evidence.sheet)
    crosses = read_name_marks(said.split_text(". ").list().last() else "", :cross)
    sentences = if crosses.is_empty() { read_marks(said) } else { [] }
    var by_hand = copy move.before
    for cross in crosses { by_hand.add(:on_names(cross)) }
    for (voters, marks) in sentences {
      expect not marks.is_empty() and sentences.count(other => other.1 == marks) == 1
      for voter in voters {
        expect sentences.count(other => other.0.has(voter)) == 1
        for mark in marks { by_hand.add(:on_row(voter, mark)) }
      }
    }

    leaders = sentences.map(sentence => sentence.0[0])
    expect leaders == leaders.sorted()
    expect move.after == by_hand
  }
}

test "a nudge names the right lane" {
  expect [3, 4, 8].map(voter => nudge(:mistake(voter)))
    == ["Mill Lane", "Pond Row", "Orchard End"].map(
      lane => "There's a wrong mark somewhere on {lane}."
    )
  expect walkthrough(:stubborn, 3)
    .any(line => line.starts_with("Who on Pond Row put the Goat last? / Nobody on Pond Row"))
}

test "a total is explained by who has met it, or by who's left to" {
  said = walkthrough(:easy, 1)
  expect said.has(
    "Who counted for the Squire in round 1? / Exactly 2 people in the village counted for the Squire in round 1."
      + " By your marks and the gossip, Hugo and Kit did, so nobody else did. So Cora put the Vicar first."
  )
  expect said.has(
    "Who ranked the Squire somewhere above the Goat? / Exactly 5 people in the village ranked the Squire"
      + " somewhere above the Goat. By your marks and the gossip, it can only have been Cora, Edie, Gwen,"
      + " Hugo and Kit. So Cora put the Squire second."
  )
}

test "a number that isn't on the sheet is accounted for" {
  nibbled = setter.make(:easy, 1).evidence.sheet
  expect source(:counts_for_row(1, :runner_up), nibbled.orders(), nibbled) == ""
  expect source(:counts_for_row(1, :second_out), nibbled.orders(), nibbled)
    == "The sheet only works if the Vicar had 3 in round 2. "
  expect source(:moves_to_row(1, :goat), nibbled.orders(), nibbled)
    == "The sheet only works if the Goat had 7 in round 3. Compare the Goat's votes in rounds 2 and 3. "
}

test "a step about a name says what would go wrong if it were right" {
  expect all_said(samples.nameless_comeback())[12]
    == "A name can be ruled out. Who counted for the first out in round 1? / Exactly 1 person in the village"
      + " counted for the first out in round 1. If the first out was the Baker, then by your marks and the"
      + " gossip, Ada, Bert, Finn, Iris and Lena did, which is too many. So the first out wasn't the Baker."
  expect walkthrough(:ravenous, 3).any(
    line => line.ends_with(
      "If the runner-up was the Vicar, then by your marks and the gossip, only Finn and Gwen could have,"
        + " which is too few. So the runner-up wasn't the Vicar."
    )
  )
  expect walkthrough(:ravenous, 4).has(
    "A name can be ruled out. Look at the gossip about Ada. / Ada's ballot counted for the Vicar in round 2."
      + " If the first out was the Vicar, then no ballot could have. So the first out wasn't the Vicar."
  )
}

test "a step says which of the player's names it uses, and no others" {
  expect walkthrough(:ravenous, 3)
    .any(line => line.contains(" / You've ruled out the Vicar as the runner-up. The sheet only"))
  expect all_said(samples.nameless_comeback())[14]
    == "Who counted for the Vicar in round 1? / You've named the Vicar as the first out. Exactly 1 person in"
      + " the village counted for the Vicar in round 1. By your marks and the gossip, it can only have been"
      + " Edie. So Edie put the Vicar first."
}

// The grid after each one mark that could be added to the names, or to these voters' rows.
fn after_each_mark(grid: Grid, voters: [Voter]) -> List<Grid> {
  var grids = List<Grid>()
  for tool in Tool.all {
    for candidate in Candidate.all {
      for rank in Rank.all {
        for voter in voters {
          var marked = copy grid
          marked.add(:on_row(voter, Mark { tool, rank, candidate }))
          grids.push(marked)
        }
      }

      if candidate == :goat { continue }
      for round in 0..round_count {
        var marked = copy grid
        marked.add(:on_names(NameMark { tool, round, candidate }))
        grids.push(marked)
      }
    }
  }

  grids
}

// This goes by the words, and not by the clue that the hint says it uses.
test "whatever is marked next, a hint that still applies quotes no broken rumor" {
  set_time_limit(120s)
  made = setter.make(each(Level.all), each(1..=5))
  sheet = made.evidence.sheet
  var broken = 0
  for move in moves(made) {
    said = explanation(move.hint, sheet)
    for rumor in made.evidence.gossip {
      if not said.contains(words.sentence(rumor, sheet.orders())) { continue }
      for marked in after_each_mark(move.before, rumor.voters()) {
        if options.judge(marked.options(), rumor, marked.orders(sheet)) != :no { continue }
        expect not applies(move.hint, marked, made)
        broken += 1
      }
    }
  }

  expect broken > 0
}
