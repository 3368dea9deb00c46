// The tally sheet of a ravenous village, whose names are for the player to mark.
import test_tabs { BrowserTab, css, open_tab, role }
import ./rules/fate { Fate }
import ./rules/puzzle { Puzzle }
import ./rules/runoff { votes }
import ./rules/setter

with test_tabs

fn open_village(number: Int) -> BrowserTab { open_tab("/?level=ravenous&village={number}") }

// What each box of the sheet should read on a blank grid, a row at a time.
fn expected_boxes(made: Puzzle) -> List<Text> {
  rows = made.losers + [:goat]
  [0, 1, 2, 3].flat_map(row => [0, 1, 2].map(round => {
    if round > row { return Text("") }
    is_eaten = made.evidence.sheet.number(round, Fate.all[row]) is none
    number = if is_eaten { "" } else { "{votes(made.answer, rows[..round], rows[row])} " }
    stamp = if round == row { " out" } else if round == 2 { " mayor" } else { "" }
    "{number}0 found{stamp}"
  }))
}

test "a blank sheet has a row for each fate, two holes, and nothing that's ticked or flagged" {
  set_time_limit(120s)
  number = each(1, 2, 3, 4, 5, 6, 999_999)
  (tab, made) = (open_village(number), setter.make(:ravenous, number))
  expect tab.texts(css(".tally-sheet :is(.fate, .name-tag)"))
    == ["First out", "Second out", "Runner-up", "Goat"]
  expect tab.texts(css(".tally-sheet tbody tr > :not(:first-child)")).map(box => box.lower_ascii())
    == expected_boxes(made)
  expect tab.count(css(".entry")) == 9 and tab.count(css(".bite")) == 2
  expect tab.count(css(".verdict-yes, .verdict-no")) == 0
  expect tab.count(css(".figure[aria-description='0 found']")) == tab.count(css(".figure")) == 15
  expect tab.texts(css(".order")) == ["The losers went out as you name them, with no ties."]
  expect tab.texts(css(".side strong"))
    == made.evidence.head_to_heads.flat_map(pair => ["{pair.votes}", "{12 - pair.votes}"])
}

test "Ravenous comes after Stubborn, and remembers its own village" {
  tab = open_village(7)
  expect tab.texts(role(:tab)) == ["Easy", "Tricky", "Stubborn", "Ravenous"]
  tab.click(role(:tab, "Easy"))
  tab.click(role(:tab, "Ravenous"))
  expect tab.address() == "/?level=ravenous&village=7"
}
