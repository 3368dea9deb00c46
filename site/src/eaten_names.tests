// The tally sheet of a ravenous village, whose names are for the player to mark.
import test_tabs { BrowserTab, css, role }
import ./playing {
  blank_names, count_to_the_end, open_on_phone, open_ravenous, ravenous_answer, read_names,
  read_out, read_row, store_grid,
}
import ./rules/fate { Fate }
import ./rules/puzzle { Puzzle }
import ./rules/runoff { Losers, all_orders, votes }
import ./rules/samples
import ./rules/setter

with test_tabs

// What each box of the sheet should read on a blank grid, a row at a time.
fn blank_boxes_by_fate(made: Puzzle) -> List<Text> {
  rows = made.losers + [:goat]
  [0, 1, 2, 3].flat_map(row => [0, 1, 2].map(round => {
    if round > row { return Text("") }
    is_eaten = made.evidence.sheet.number(round, Fate.all[row]) is none
    number = if is_eaten { "" } else { "{votes(made.answer, rows[..round], rows[row])} " }
    stamp = if round == row { " out" } else if round == 2 { " mayor" } else { "" }
    "{number}0 found{stamp}"
  }))
}

test "a blank sheet has a row for each fate, two holes, and nothing that's ticked or flagged" {
  set_time_limit(120s)
  number = each(1, 2, 3, 4, 5, 6, 999_999)
  (tab, made) = (open_ravenous(number), setter.make(:ravenous, number))
  expect tab.texts(css(".tally-sheet :is(.fate, .name-tag)"))
    == ["First out", "Second out", "Runner-up", "Goat"]
  expect tab.texts(css(".tally-sheet tbody tr > :not(:first-child)")).map(box => box.lower_ascii())
    == blank_boxes_by_fate(made)
  expect read_names(tab) == blank_names and tab.count(css(".tally-sheet .choice")) == 9
  expect tab.count(css(".entry")) == 9 and tab.count(css(".bite")) == 2
  expect tab.count(css(".verdict-yes, .verdict-no")) == 0
  expect tab.count(css(".figure[aria-description='0 found']")) == tab.count(css(".figure")) == 15
  expect tab.texts(css(".order")) == ["The losers went out as you name them, with no ties."]
  expect tab.texts(css(".side strong"))
    == made.evidence.head_to_heads.flat_map(pair => ["{pair.votes}", "{12 - pair.votes}"])
}

test "Ravenous comes after Stubborn, and remembers its own village" {
  tab = open_ravenous(7)
  expect tab.texts(role(:tab)) == ["Easy", "Tricky", "Stubborn", "Ravenous"]
  tab.click(role(:tab, "Easy"))
  tab.click(role(:tab, "Ravenous"))
  expect tab.address() == "/?level=ravenous&village=7"
}

// Between them, these villages have each loser out first, and First out's number both eaten and
// not.
test "a number is judged by the names that are marked, whoever really went out" {
  set_time_limit(120s)
  (tab, box) = (open_ravenous(each(1..=8)), ".tally-1-first_out")
  figure = css("{box} .figure")
  for name in ["Ada", "Bert", "Cora"] { tab.click("{name}: Squire first") }
  if tab.count(css("{box} input")) == 1 { tab.type("Your number for First out in round 1", "2") }
  expect read_out(tab, figure) == "0 found"
  tab.click("First out: Squire")
  expect read_out(tab, figure) == "Broken, 3 found" and tab.count(css("{box} .verdict-no")) == 1
  tab.click("Undo")
  tab.click("First out: Baker")
  expect read_out(tab, figure) == "0 found" and tab.count(css("{box} .verdict-maybe")) == 1
}

fn goat_found(tab: BrowserTab) -> List<Text> {
  tab.texts(css(":is(.tally-1-goat, .tally-2-goat, .tally-3-goat) small"))
    .map(it => it.replace(" found", ""))
}

test "a voter is found only if they count toward the number in every open order" {
  set_time_limit(120s)
  tab = open_ravenous(each(1..=8))
  for face in ["Ada: Goat first", "Bert: Baker first", "Bert: Goat second"] { tab.click(face) }
  expect goat_found(tab) == ["1", "1", "1"]
  tab.right_click("Runner-up: Baker")
  expect goat_found(tab) == ["1", "1", "2"]
  tab.click(css(".tally-2-goat .figure"))
  expect tab.texts(css(".answer"))[..3] == ["yes", "maybe", "maybe"]
  tab.click("First out: Baker")
  expect goat_found(tab) == ["1", "2", "2"]
  expect tab.texts(css(".answer"))[..3] == ["yes", "yes", "maybe"]
  expect tab.texts(css(".note p"))
    == ["Who counted for the Goat in round 2? By your marks, 2 did and 10 more may have."]
}

test "names rub each other out, outlast a reload, and are cleared and brought back with the grid" {
  tab = open_ravenous(1)
  tab.click("First out: Squire")
  tab.click("Second out: Squire")
  expect read_names(tab) == "BV S BV"
  tab.click("First out: Vicar")
  expect read_names(tab) == "V S B" and tab.is_visible("Runner-up is the Baker")
  expect tab.texts(css(".order"))
    == ["Out went the Vicar, then the Squire, then the Baker, with no ties."]
  tab.reload()
  expect read_names(tab) == "V S B"
  tab.click("Clear the grid")
  expect tab.is_visible("Clear this village's grid?") and read_names(tab) == "V S B"
  tab.click("Clear it")
  expect read_names(tab) == blank_names
  tab.click("Undo")
  expect read_names(tab) == "V S B"
  tab.click("Redo")
  expect read_names(tab) == blank_names
}

test "a name can be crossed out with either tool, and taken back" {
  tab = open_ravenous(1)
  tab.right_click("First out: Baker")
  tab.click("Cross out")
  tab.click("First out: Vicar")
  expect read_names(tab) == "S BV BV"
  tab.click("First out is the Squire")
  expect read_names(tab) == "SV BSV BSV" and tab.count(css(".crossed")) == 1
  tab.click("First out: Baker")
  expect read_names(tab) == blank_names
}

test "names can be typed, crossed out and taken back from the keyboard" {
  tab = open_ravenous(1)
  tab.focus("First out")
  for key in ["g", "shift+g", "up", "shift+b"] { tab.press(key) }
  expect read_names(tab) == "SV BSV BSV" and tab.is_focused("First out")
  for key in ["v", "b", "down"] { tab.press(key) }
  expect read_names(tab) == "V B S" and tab.is_focused("Runner-up")
  for key in ["up", "backspace"] { tab.press(key) }
  expect read_names(tab) == "V BS BS" and tab.count(css(".name[tabindex='0']")) == 1
  tab.press("ctrl+z")
  expect read_names(tab) == "V B S" and tab.count(css(".voter .settled")) == 0
}

test "on a phone, names can be marked in the numbers that come up over the grid" {
  set_time_limit(120s)
  tab = open_on_phone("/?level=ravenous&village=1")
  tab.tap("Show the numbers")
  tab.tap(css("dialog [aria-label='First out: Vicar']"))
  tab.tap(css("dialog button", text: "Cross out"))
  tab.tap(css("dialog [aria-label='Second out: Baker']"))
  expect read_names(tab, sheet_copy: "drawer") == "V S B"
  expect not tab.overflows_horizontally(css("dialog, .paper"))
  tab.press_in(css("#name-drawer-1"), "backspace")
  tab.press("down")
  expect tab.is_focused(css("#name-drawer-2"))
  tab.tap("Back to the grid")
  expect read_names(tab) == "V BS BS"
}

fn open_with_ballots(ballots: Str) -> BrowserTab {
  tab = open_ravenous(1)
  store_grid(tab, samples.election(ballots), village: "ravenous/1")
  tab
}

fn name_losers(tab: BrowserTab, losers: Losers) {
  tab.click("First out: {losers[0].title}")
  tab.click("Second out: {losers[1].title}")
}

test "the count needs the ballots and the names, and says what's missing" {
  set_time_limit(120s)
  tab = open_ravenous(1)
  expect tab.is_disabled("0 of 12 ballots, and names are missing")
  name_losers(tab, [:vicar, :squire, :baker])
  expect tab.is_disabled("0 of 12 ballots")
  store_grid(tab, samples.election(ravenous_answer), village: "ravenous/1")
  tab.click("First out: Vicar")
  expect tab.is_disabled("12 of 12 ballots, and names are missing") and tab.is_enabled("Hint")
  expect tab.count(css(".order.verdict-maybe")) == 1
  tab.click("Second out: Squire")
  expect tab.is_disabled("Hint") and tab.count(css(".order.verdict-yes")) == 1
  count_to_the_end(tab)
  expect tab.is_visible("The Goat is duly elected mayor.")
}

test "a phone says what's missing too" {
  set_time_limit(120s)
  tab = open_on_phone("/?level=ravenous&village=1")
  store_grid(tab, samples.election(ravenous_answer), village: "ravenous/1")
  line = tab.bounding_box("12 of 12 ballots, and names are missing")
  expect line.height > 0.0 and line.y + line.height <= 667.0
}

test "right ballots under swapped names are flagged and objected to, and a hint blames the names" {
  set_time_limit(120s)
  tab = open_with_ballots(ravenous_answer)
  name_losers(tab, [:vicar, :squire, :baker])
  tab.focus("First out")
  for key in ["s", "v"] { tab.press(key) }
  expect read_names(tab) == "S V B" and tab.count(css(".order.verdict-no")) == 1
  count_to_the_end(tab)
  expect tab.has_text(css(".objection"), "You named the Squire, the Vicar and the Baker to go out")
  expect tab.texts(css(".announcement")) == ["The Goat beats the Baker by 7 votes to 5."]
  tab.click("Back to the grid")
  rows = List.filled_by(12, voter => read_row(tab, voter))
  tab.click("Hint")
  expect tab.texts(css(".hint p")) == ["There's a wrong mark somewhere on the tally sheet."]
  tab.click("Tell me more")
  expect tab.texts(css(".hint p")) == ["The losers' names have a mark that isn't true."]
  tab.click("Rub it out")
  expect read_names(tab) == blank_names
    and List.filled_by(12, voter => read_row(tab, voter)) == rows
  expect tab.is_disabled("12 of 12 ballots, and names are missing")
}

test "a count that stalls gets the same objection in each order, but for the names and the clues" {
  set_time_limit(120s)
  (tab, named) = (open_with_ballots("BSVG ".repeat(12).trim()), each(all_orders))
  name_losers(tab, named)

  // A head-to-head is one clue, though both of its sides are flagged.
  broken = tab.count(css(".verdict-no")) - tab.count(css(".side:first-child .verdict-no"))
  count_to_the_end(tab)
  expect tab.texts(css(".announcement"))
    == ["There's a tie between the Squire, the Vicar and the Goat, and the count can't go on."]
  expect tab.texts(css(".objection")) == [
    "You named the {named[0].title}, the {named[1].title} and the {named[2].title} to go out in that"
      + " order, with no ties. Your marks break {broken} clues, shown in red.",
  ]
}

test "gossip about a ballot that moved names no loser, whichever names are marked" {
  (tab, said) = (open_ravenous(6), "Edie's ballot moved to the Goat between rounds 1 and 2.")
  expect tab.texts(css(".rumor")).has(said)
  before = tab.texts(css(".rumor"))
  name_losers(tab, each([:squire, :vicar, :baker], [:baker, :vicar, :squire]))
  expect tab.texts(css(".rumor")) == before
}
