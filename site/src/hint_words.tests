import ./rules/level { Level }
import ./rules/marks { Grid }
import ./rules/setter

// What each hint says, for someone who follows them all.
fn walkthrough(level: Level, number: Int) -> List<Text> {
  puzzle = setter.make(level, number)
  var grid = Grid.blank(), said = List<Text>()
  while hint.next(puzzle, grid) is some(next) {
    said.push("{nudge(next, puzzle.evidence.sheet)} / {explanation(next, puzzle.evidence.sheet)}")
    next.follow(edit grid, puzzle)
  }

  said
}

test "every hint can be put into words" (level: Level, number: u16) {
  set_time_limit(120s)
  expect walkthrough(level, number).all(line => line.ends_with(".") and not line.contains("  "))
}

test "a total is explained by who has met it, or by who's left to" {
  said = walkthrough(:easy, 1)
  expect said.has(
    "Who counted for the Squire in round 1? / Exactly 2 people in the village counted for the Squire in round 1."
      + " By your marks and the gossip, Hugo and Kit did, so nobody else did. So Cora put the Vicar first."
  )
  expect said.has(
    "Who ranked the Squire somewhere above the Goat? / Exactly 5 people in the village ranked the Squire"
      + " somewhere above the Goat. By your marks and the gossip, it can only have been Cora, Edie, Gwen,"
      + " Hugo and Kit. So Cora put the Squire second."
  )
}

test "a number that isn't on the sheet is accounted for" {
  nibbled = setter.make(:easy, 1).evidence.sheet
  expect source(:counts_for(1, :baker), :village, nibbled) == ""
  expect source(:moves_to(1, :goat), :village, nibbled)
    == "The sheet only works if the Goat had 7 in round 3. Compare the Goat's votes in rounds 2 and 3. "
}
