import test_tabs { BrowserTab, css, open_tab }
import ./playing { fill_grid, fill_row, first_answer, read_out, store_grid }
import ./rules/ballot { all_ballots }
import ./rules/level { Level }
import ./rules/puzzle { Puzzle }
import ./rules/samples
import ./rules/setter
import ./rules/village { Ballots }

with test_tabs

test "the sheet shows the numbers that survived, and who dropped out when" {
  tab = open_tab("/")
  expect tab.texts(css(".tally-sheet strong")) == ["4", "5", "5", "2", "3", "3", "4"]
  expect tab.count(css(".tally-2-vicar .bite, .tally-3-goat .bite")) == 2
    and tab.count(css(".bite")) == 2
  expect tab.texts(css(".tally-1-squire .stamp, .tally-2-vicar .stamp, .tally-3-baker .stamp")).size
    == 3
  expect tab.count(css(".stamp")) == 4 and tab.count(css(".tally-3-goat .elected")) == 1
  expect tab.count(css(".tally-2-squire, .tally-3-squire, .tally-3-vicar")) == 0
}

test "each head-to-head shows both sides" {
  tab = open_tab("/")
  expect tab.texts(css(".side .name-tag")) == ["Squire", "Goat", "Baker", "Squire"]
  expect tab.texts(css(".side strong")) == ["5", "7", "5", "7"]
  for candidate in Candidate.all {
    tags = ".name-tag.{candidate.name}"
    expect tab.count(css("{tags} use[href='#face-{candidate.name}']")) == tab.count(css(tags)) > 0
  }
}

// What each box of the sheet should read on a blank grid, a candidate at a time.
fn blank_boxes_by_candidate(made: Puzzle) -> List<Text> {
  losers = made.losers
  Candidate.all.flat_map(candidate => [0, 1, 2].map(round => {
    if losers[..round].has(candidate) { return Text("") }
    tally = made.evidence.sheet.tallies.first_where(
      it => it.round == round and it.fate.holder(losers) == candidate
    )
    stamp = if losers[round] == candidate { " out" } else if round == 2 { " mayor" } else { "" }
    "{tally.map(it => "{it.votes} ") else ""}0 found{stamp}"
  }))
}

fn expect_numbers(tab: BrowserTab, within: Str, made: Puzzle) {
  expect tab.texts(css("{within} .tally-sheet thead th"))
    == ["Candidate", "Round 1", "Round 2", "Round 3"]
  expect tab.texts(css("{within} .tally-sheet .name-tag")) == ["Baker", "Squire", "Vicar", "Goat"]
  expect tab.texts(css("{within} .tally-sheet tbody tr > :not(:first-child)"))
      .map(box => box.lower_ascii())
    == blank_boxes_by_candidate(made)
  expect tab.texts(css("{within} .order b")) == made.losers.map(loser => Text(loser.title))
  expect tab.texts(css("{within} .side :is(.name-tag, strong)"))
    == made.evidence.head_to_heads.flat_map(pair => {
      against = made.answer.count(paper => paper.prefers(pair.lower, pair.upper))
      [Text(pair.upper.title), "{pair.votes}", Text(pair.lower.title), "{against}"]
    })
}

// Between them, these villages have all six orders of losers.
test "every number that the answer rests on is shown in its place" {
  set_time_limit(120s)
  (level, number) = (each(Level.easy, :tricky, :stubborn), each(1, 2, 3, 6, 999_999))
  tab = open_tab("/?level={level.name}&village={number}")
  expect_numbers(tab, "aside", setter.make(level, number))
}

test "on a phone, the drawer has every number too" {
  set_time_limit(120s)
  tab = open_tab("/?level=stubborn&village=3")
  tab.resize(390, 800)
  tab.tap("Show the numbers")
  expect_numbers(tab, "dialog", setter.make(:stubborn, 3))
}

fn found(tab: BrowserTab, within: Str) -> Text {
  tab.texts(css("{within} small")).map(caption => caption.replace(" found", "")).join(" ")
}

test "a ballot is found in each pile that the marks already put it in" {
  tab = open_tab("/")
  tab.click("Hugo: Squire first")
  expect found(tab, ".tally-sheet") == "0 0 0 1 0 0 0 0 0" and found(tab, ".pairs") == "1 0 0 1"
  tab.click("Hugo: Baker second")
  expect found(tab, ".tally-sheet") == "0 1 1 1 0 0 0 0 0"
}

test "the answer accounts for every number, eaten or not" {
  tab = open_tab("/")
  fill_grid(tab, first_answer)
  expect found(tab, ".tally-sheet") == "4 5 5 2 3 3 3 4 7" and found(tab, ".pairs") == "5 7 5 7"
  expect tab.count(css(".figure.verdict-yes")) == 11 and tab.count(css(".verdict-no")) == 0
  expect tab.count(css(".order.verdict-yes")) == 1
}

test "a pile with too many ballots is flagged" {
  tab = open_tab("/")
  for name in ["Cora", "Hugo", "Kit"] { tab.click("{name}: Squire first") }
  expect tab.count(css(".tally-1-squire .verdict-no")) == 1
    and tab.count(css(".figure.verdict-no")) == 1
}

test "a number is read out with how many are found, and whether it fits or is broken" {
  tab = open_tab("/")
  (tally, pair) = ("Squire in round 1: 2", "Squire above Goat: 5")
  expect read_out(tab, tally) == "0 found" and read_out(tab, pair) == "0 found"
  for name in ["Ada", "Bert", "Cora"] { tab.click("{name}: Squire first") }
  expect read_out(tab, tally) == "Broken, 3 found" and read_out(tab, pair) == "3 found"
  for name in ["Dev", "Edie", "Finn"] { tab.click("{name}: Squire first") }
  expect read_out(tab, pair) == "Broken, 6 found"
  expect read_out(tab, "Goat above Squire: 7") == "Broken, 0 found"
  store_grid(tab, samples.election(first_answer))
  expect read_out(tab, tally) == "Fits, 2 found" and read_out(tab, pair) == "Fits, 5 found"
  expect tab.count(css(".figure[aria-description^='Fits']")) == 11
}

test "a pencilled number is read out in the same way, in its box and on its button" {
  tab = open_tab("/")
  store_grid(tab, samples.election(first_answer))
  hole = "Your number for Goat in round 3"
  for (typed, said) in [("7", "Fits, 7 found"), ("6", "Broken, 7 found"), ("", "7 found")] {
    tab.type(hole, typed)
    expect read_out(tab, hole) == said and read_out(tab, "Goat in round 3: eaten") == said
  }
}

// Hugo voted SGBV. With SBGV every rumor and number still fits, but the Goat goes out in round 2.
test "ballots that put the losers out in the wrong order are flagged" {
  tab = open_tab("/?level=stubborn&village=4")
  ballots = samples.election("VSBG VSGB SVBG GBVS BGSV BGVS BSGV SBGV GBSV VBSG GVBS VGBS")
  store_grid(tab, ballots, village: "stubborn/4")
  expect tab.is_enabled("Count the ballots") and tab.count(css(".verdict-no")) == 1
  expect tab.texts(css(".order.verdict-no"))
    == ["Out went the Squire, then the Baker, then the Vicar, with no ties."]
}

// The answer with any one ballot changed, where no rumor gives the change away.
fn near_misses(made: Puzzle) -> List<Ballots> {
  var found = List<Ballots>()
  for voter, cast in made.answer {
    for paper in all_ballots {
      var ballots: Ballots = copy made.answer
      ballots[voter] = paper
      if paper != cast and made.evidence.gossip.all(rumor => rumor.holds(ballots, made.losers)) {
        found.push(ballots)
      }
    }
  }

  found
}

// Each of these villages needs its order of losers.
test "a full grid has something flagged unless it's the answer" {
  set_time_limit(120s)
  (level, number) = each((Level.easy, 17), (Level.stubborn, 4), (Level.stubborn, 32))
  made = setter.make(level, number)
  tab = open_tab("/?level={level.name}&village={number}")
  expect not near_misses(made).is_empty()
  for ballots in near_misses(made) + [made.answer] {
    store_grid(tab, ballots, village: "{level.name}/{number}")
    expect (tab.count(css(".verdict-no")) == 0) == (ballots == made.answer)
  }
}

test "pressing a number says which voters count toward it" {
  tab = open_tab("/")
  fill_row(tab, 0, "SGVB")
  tab.click("Bert: Baker first")
  tab.click("Cora: Squire first")
  tab.click("Goat in round 2: 4")
  expect tab.texts(css(".answer"))[..4] == ["yes", "no", "maybe", "maybe"]
  tab.click("Goat in round 2: 4")
  expect tab.count(css(".answer")) == 0
}

test "a number that's pencilled in is judged by the marks, and nonsense isn't kept" {
  tab = open_tab("/")
  hole = "Your number for Vicar in round 2"
  tab.click("Ada: Vicar first")
  tab.type(hole, "0")
  expect tab.count(css(".tally-2-vicar .verdict-no")) == 1
  (typed, kept) = each(("", ""), ("3", "3"), ("99", "9"), ("x", "0"))
  tab.type(hole, typed)
  expect tab.value(hole) == kept
  expect tab.count(css(".tally-2-vicar .verdict-no")) == Int(kept == "0")
}

test "each hole keeps its own number" {
  tab = open_tab("/?level=stubborn&village=3")
  holes =
    ["Baker in round 2", "Baker in round 3", "Goat in round 2"].map(it => "Your number for {it}")
  for index, hole in holes { tab.type(hole, "{index + 4}") }
  expect holes.map(hole => tab.value(hole)) == ["4", "5", "6"]
}

test "a stray key doesn't wipe a pencilled number" {
  tab = open_tab("/")
  hole = "Your number for Goat in round 3"
  tab.type(hole, "7")
  tab.press("h")
  expect tab.value(hole) == "7"
}

test "a key adds to a pencilled number or is refused, and only deleting takes any of it away" {
  set_time_limit(120s)
  tab = open_tab("/")
  hole = "Your number for Goat in round 3"
  numbers = List.filled_by(13, votes => "{votes}")
  for before in ["1", "7", "12"] {
    for key in ["0", "2", "3", "9", "x", "-", ".", "backspace"] {
      tab.type(hole, before)
      tab.press(key)
      typed: Text = if key == "backspace" {
        before.first_bytes(before.size - 1)
      } else {
        before + key
      }

      expected: Text = if typed.is_empty() or numbers.has(typed) { typed } else { before }
      expect tab.value(hole) == expected
    }
  }

  tab.press("x")
  tab.reload()
  expect tab.value(hole) == "1"
}
