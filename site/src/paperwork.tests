import test_tabs { BrowserTab, css, open_tab }
import ./playing { fill_grid, fill_row, first_answer }

with test_tabs

test "the sheet shows the numbers that survived, and who dropped out when" {
  tab = open_tab("/")
  expect tab.texts(css(".tally-sheet strong")) == ["4", "5", "5", "2", "3", "3", "4"]
  expect tab.count(css(".tally-2-vicar .bite, .tally-3-goat .bite")) == 2
    and tab.count(css(".bite")) == 2
  expect tab.texts(css(".tally-1-squire .stamp, .tally-2-vicar .stamp, .tally-3-baker .stamp")).size
    == 3
  expect tab.count(css(".stamp")) == 4 and tab.count(css(".tally-3-goat .elected")) == 1
  expect tab.count(css(".tally-2-squire, .tally-3-squire, .tally-3-vicar")) == 0
}

test "each head-to-head shows both sides" {
  tab = open_tab("/")
  expect tab.texts(css(".side .name-tag")) == ["Squire", "Goat", "Baker", "Squire"]
  expect tab.texts(css(".side strong")) == ["5", "7", "5", "7"]
}

fn found(tab: BrowserTab, within: Str) -> Text {
  tab.texts(css("{within} small")).map(caption => caption.replace(" found", "")).join(" ")
}

test "a ballot is found in each pile that the marks already put it in" {
  tab = open_tab("/")
  tab.click("Hugo: Squire first")
  expect found(tab, ".tally-sheet") == "0 0 0 1 0 0 0 0 0" and found(tab, ".pairs") == "1 0 0 1"
  tab.click("Hugo: Baker second")
  expect found(tab, ".tally-sheet") == "0 1 1 1 0 0 0 0 0"
}

test "the answer accounts for every number, eaten or not" {
  tab = open_tab("/")
  fill_grid(tab, first_answer)
  expect found(tab, ".tally-sheet") == "4 5 5 2 3 3 3 4 7" and found(tab, ".pairs") == "5 7 5 7"
  expect tab.count(css(".figure.verdict-yes")) == 11 and tab.count(css(".verdict-no")) == 0
}

test "a pile with too many ballots is flagged" {
  tab = open_tab("/")
  for name in ["Cora", "Hugo", "Kit"] { tab.click("{name}: Squire first") }
  expect tab.count(css(".tally-1-squire .verdict-no")) == 1
    and tab.count(css(".figure.verdict-no")) == 1
}

test "pressing a number says which voters count toward it" {
  tab = open_tab("/")
  fill_row(tab, 0, "SGVB")
  tab.click("Bert: Baker first")
  tab.click("Cora: Squire first")
  tab.click("Goat in round 2: 4")
  expect tab.texts(css(".answer"))[..4] == ["yes", "no", "maybe", "maybe"]
  tab.click("Goat in round 2: 4")
  expect tab.count(css(".answer")) == 0
}

test "a number that's pencilled in is judged by the marks, and nonsense isn't kept" {
  tab = open_tab("/")
  hole = "Your number for Vicar in round 2"
  tab.click("Ada: Vicar first")
  tab.type(hole, "0")
  expect tab.count(css(".tally-2-vicar .verdict-no")) == 1
  (typed, kept) = each(("", ""), ("3", "3"), ("99", ""), ("x", ""))
  tab.type(hole, typed)
  expect tab.value(hole) == kept
  expect tab.count(css(".tally-2-vicar .verdict-no")) == 0
}

test "each hole keeps its own number" {
  tab = open_tab("/?level=stubborn&village=3")
  holes =
    ["Baker in round 2", "Baker in round 3", "Goat in round 2"].map(it => "Your number for {it}")
  for index, hole in holes { tab.type(hole, "{index + 4}") }
  expect holes.map(hole => tab.value(hole)) == ["4", "5", "6"]
}
