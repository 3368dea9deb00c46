import codec
import sha256
import ./rules/ballot { Candidate, Rank }
import ./rules/level { Level }
import ./rules/marks { Grid }
import ./rules/puzzle { Puzzle }
import ./rules/runoff { votes }
import ./rules/samples
import ./rules/setter

// What each hint says, for someone who follows them all.
fn walkthrough(level: Level, number: Int) -> List<Text> { all_said(setter.make(level, number)) }

fn all_said(puzzle: Puzzle) -> List<Text> {
  var grid = Grid.blank(), said = List<Text>()
  while hint.next(puzzle, grid) is some(next) {
    said.push("{nudge(next)} / {explanation(next, puzzle.evidence.sheet)}")
    next.follow(edit grid, puzzle)
  }

  said
}

test "the first three levels' hints stay the same, word for word" {
  set_time_limit(120s)
  (level, pinned) = each(
    (Level.easy, "12e048d7caef9ac9"),
    (Level.tricky, "3b74685d98f6e2ab"),
    (Level.stubborn, "7e37d699f8ae59c5"),
  )
  said = List.filled_by(20, index => walkthrough(level, index + 1).join("\n")).join("\n")
  expect codec.hex(sha256.sha256(said)[..8]) == pinned
}

test "every hint can be put into words" (level: Level, number: u16) {
  set_time_limit(120s)
  expect walkthrough(level, number).all(line => line.ends_with(".") and not line.contains("  "))
}

// The explanation names just the voters who really have the habit, and only true eaten numbers.
fn expect_true(said: Str, clue: Clue, made: Puzzle) {
  :total(group, habit, total) = clue else return
  doers = names(group.voters().filter(voter => habit.fits(made.answer[voter], made.losers)))
  expect total == 0
    or said.contains("the gossip, {doers} did, so nobody else did.")
    or said.contains("it can only have been {doers}.")
  for sentence in said.split_text("The sheet only works if ").list()[1..] {
    expect Candidate.all.any(candidate => [0, 1, 2].any(round => {
      number = votes(made.answer, made.losers[..round], candidate)
      sentence.starts_with("{the(candidate)} had {number} in round {round + 1}.")
    }))
  }
}

test "the voters and numbers in an explanation are the true ones" (level: Level, number: u16) {
  set_time_limit(120s)
  made = setter.make(level, number)
  var grid = Grid.blank()
  while hint.next(made, grid) is some(next) {
    if next is :deduction(found) and found.clue is some(used) {
      expect_true(explanation(next, made.evidence.sheet), used, made)
    }

    next.follow(edit grid, made)
  }
}

test "a step from gossip says whose, and what to place and to cross out" {
  said = walkthrough(:easy, 1)
  expect said[2]
    == "There's more to be had from the gossip about Finn. / The gossip about Finn is enough, with what"
      + " you've marked. So Finn put the Baker last, and didn't put the Squire first, the Vicar second or"
      + " the Goat third."
  expect said[8]
    == "Compare Kit's ballot with Lena's. / Out of spite, Kit voted the exact reverse of Lena. Use the"
      + " marks and the gossip in both rows. So Lena put the Baker first, the Vicar second and the Goat third."
}

test "a step about several voters gives each one's marks, and those with the same share a sentence" {
  said = walkthrough(:easy, 1)
  expect said[11].ends_with(
    ". So Cora and Iris didn't put the Baker first. Hugo didn't put the Baker first or the Squire second."
  )
  expect said[14].ends_with(
    ". So Cora didn't put the Goat first or the Squire last. Hugo put the Squire first and the Baker second."
  )
  expect said[16].ends_with(". So Finn and Iris put the Goat first.")
}

// Reads an explanation's last sentences as a player would, each as its voters and their marks.
pub fn read_marks(said: Str) -> List<(List<Voter>, List<Mark>)> {
  ending = said.cut_text(". So ").1 else panic("the hint has no conclusion")
  ending.split_text(". ").list().map(sentence => {
    (affirmed, denied) = sentence.cut_text("didn't put ")
    voters = Group.village.voters().filter(voter => sentence.contains(name_of(voter)))
    (voters, read_spots(affirmed, :place) + read_spots(denied else "", :cross))
  })
}

fn read_spots(text: Str, tool: Tool) -> List<Mark> {
  Rank.all.flat_map(
    rank => Candidate.all
      .filter(candidate => text.contains("the {candidate.title} {rank.name}"))
      .map(candidate => Mark { tool, rank, candidate })
  )
}

test "a hint's words give just the marks that following it makes" (level: Level, number: u16) {
  set_time_limit(120s)
  made = setter.make(level, number)
  var grid = Grid.blank()
  while hint.next(made, grid) is some(next) {
    sentences = read_marks(explanation(next, made.evidence.sheet))
    var by_hand = copy grid
    for (voters, marks) in sentences {
      expect not marks.is_empty() and sentences.count(other => other.1 == marks) == 1
      for voter in voters {
        expect sentences.count(other => other.0.has(voter)) == 1
        for mark in marks { by_hand.rows[voter].add(mark) }
      }
    }

    leaders = sentences.map(sentence => sentence.0[0])
    expect leaders == leaders.sorted()
    next.follow(edit grid, made)
    expect grid == by_hand
  }
}

test "a nudge names the right lane" {
  expect [3, 4, 8].map(voter => nudge(:mistake(voter)))
    == ["Mill Lane", "Pond Row", "Orchard End"].map(
      lane => "There's a wrong mark somewhere on {lane}."
    )
  expect walkthrough(:stubborn, 3)
    .any(line => line.starts_with("Who on Pond Row put the Goat last? / Nobody on Pond Row"))
}

test "a total is explained by who has met it, or by who's left to" {
  said = walkthrough(:easy, 1)
  expect said.has(
    "Who counted for the Squire in round 1? / Exactly 2 people in the village counted for the Squire in round 1."
      + " By your marks and the gossip, Hugo and Kit did, so nobody else did. So Cora put the Vicar first."
  )
  expect said.has(
    "Who ranked the Squire somewhere above the Goat? / Exactly 5 people in the village ranked the Squire"
      + " somewhere above the Goat. By your marks and the gossip, it can only have been Cora, Edie, Gwen,"
      + " Hugo and Kit. So Cora put the Squire second."
  )
}

test "a number that isn't on the sheet is accounted for" {
  nibbled = setter.make(:easy, 1).evidence.sheet
  expect source(:counts_for_row(1, :runner_up), nibbled.orders(), nibbled) == ""
  expect source(:counts_for_row(1, :second_out), nibbled.orders(), nibbled)
    == "The sheet only works if the Vicar had 3 in round 2. "
  expect source(:moves_to_row(1, :goat), nibbled.orders(), nibbled)
    == "The sheet only works if the Goat had 7 in round 3. Compare the Goat's votes in rounds 2 and 3. "
}

test "a step about a name says what would go wrong if it were right" {
  expect all_said(samples.nameless_comeback())[12]
    == "A name can be ruled out. Who counted for the runner-up in round 1? / Exactly 5 people in the village"
      + " counted for the runner-up in round 1. If the first out was the Baker, then by your marks and the"
      + " gossip, only Dev, Edie, Gwen and Kit could have, which is too few. So the first out wasn't the Baker."
}

test "a step says which of the player's names it uses, and no others" {
  said = all_said(samples.nameless_comeback())
  expect said[14].contains(" / You've ruled out the Baker as the second out. Exactly 3 people")
  expect said[16]
    == "Who counted for the Vicar in round 1? / You've named the Vicar as the first out. Exactly 1 person in"
      + " the village counted for the Vicar in round 1. By your marks and the gossip, it can only have been"
      + " Edie. So Edie put the Vicar first."
}
