// What's kept in the browser's storage, and what happens if it can't be.
import test_tabs { css, open_tab }
import ./playing { blank_row, fill_row, open_ravenous, read_names, read_row }

with test_tabs

test "marks and pencilled numbers outlast a reload" {
  tab = open_tab("/")
  tab.click("Ada: Goat first")
  tab.right_click("Ada: Baker last")
  tab.type("Your number for Goat in round 3", "7")
  tab.reload()
  expect read_row(tab, 0) == "G BSV BSV SV" and tab.value("Your number for Goat in round 3") == "7"
}

test "a pencilled number stays with its row, whoever is named there" {
  (tab, hole) = (open_ravenous(3), "Your number for Second out in round 1")
  tab.click("Second out: Baker")
  tab.type(hole, "2")
  tab.click("First out: Baker")
  tab.click("Second out: Vicar")
  tab.reload()
  expect tab.value(hole) == "2" and read_names(tab) == "B V S"
}

test "at Ravenous, numbers are saved as if the Baker, the Squire and the Vicar went out in turn" {
  tab = open_ravenous(10)
  holes = ["First out in round 1", "Runner-up in round 3"].map(it => "Your number for {it}")
  tab.type(holes[0], "1")
  tab.type(holes[1], "5")
  expect tab.is_disabled("Undo") and tab.is_disabled("Clear the grid")
  expect (tab.stored(:local, "village/ravenous/10") else "").contains(
    `"guesses":[{"round":0,"candidate":"baker","votes":1},{"round":2,"candidate":"vicar","votes":5}]`
  )
  for face in ["First out: Vicar", "Runner-up: Baker"] { tab.click(face) }
  tab.reload()
  expect holes.map(hole => tab.value(hole)) == ["1", "5"] and read_names(tab) == "V S B"
}

test "marks that were saved by an earlier build are still found, in their own village alone" {
  tab = open_tab("/")
  marks = `{"tool":"place","rank":"first","candidate":"goat"},`
    + `{"tool":"cross","rank":"last","candidate":"baker"}`
  rows = `{"marks":[]},`.repeat(11) + `{"marks":[` + marks + `]}`
  guess = `{"round":0,"candidate":"goat","votes":3}`
  tab.store(
    :local,
    "village/tricky/1",
    `{"grid":{"rows":[` + rows + `]},"guesses":[` + guess + `]}`,
  )
  tab.visit("/?level=tricky&village=1")
  expect read_row(tab, 11) == "G BSV BSV SV" and tab.value("Your number for Goat in round 1") == "3"
  tab.visit(each("/?level=easy&village=1", "/?level=tricky&village=2"))
  expect read_row(tab, 11) == blank_row
}

test "Easy No. 1 keeps the marks that were saved before there were names to mark" {
  tab = open_tab("/?level=easy&village=1")
  rows =
    `{"marks":[{"tool":"place","rank":"first","candidate":"vicar"}]}` + `,{"marks":[]}`.repeat(11)
  guess = `{"round":1,"candidate":"vicar","votes":3}`
  tab.store(:local, "village/easy/1", `{"grid":{"rows":[` + rows + `]},"guesses":[` + guess + `]}`)
  tab.reload()
  expect read_row(tab, 0) == "V BSG BSG BSG"
    and tab.value("Your number for Vicar in round 2") == "3"
  expect tab.texts(css(".tally-sheet .name-tag")) == ["Baker", "Squire", "Vicar", "Goat"]
  expect tab.count(css(".tally-1-squire .stamp")) == 1
    and tab.count(css(".tally-sheet .choice")) == 0
  expect tab.is_disabled("0 of 12 ballots")
}

test "names and pencilled numbers that were saved by this build are still found" {
  tab = open_ravenous(3)
  rows = `{"marks":[]},`.repeat(11) + `{"marks":[]}`
  names = `{"marks":[{"tool":"cross","round":2,"candidate":"vicar"}]}`
  guess = `{"round":0,"candidate":"squire","votes":2}`
  tab.store(
    :local,
    "village/ravenous/3",
    `{"grid":{"rows":[` + rows + `],"names":` + names + `},"guesses":[` + guess + `]}`,
  )
  expect read_names(tab) == "BSV BSV BS"
    and tab.value("Your number for Second out in round 1") == "2"
}

test "the puzzle can still be played when nothing can be saved" {
  tab = open_tab("/")
  tab.set_storage_full(true)
  fill_row(tab, 0, "VGSB")
  expect read_row(tab, 0) == "V G S B"
}

test "a saved row that contradicts itself isn't believed" {
  tab = open_tab("/")
  tab.click("Ada: Goat first")
  tab.click("Ada: Baker last")
  saved = tab.stored(:local, "village/easy/1") else panic("nothing was saved")
  tab.store(:local, "village/easy/1", saved.replace("baker", "goat"))
  tab.reload()
  expect read_row(tab, 0) == blank_row
}
