import test_tabs { css, open_tab, role }
import ./playing { blank_row, fill_row, open_on_phone, read_row }
import ./rules/level { Level }

with test_tabs

test "with the other tool, a plain click crosses out" {
  tab = open_tab("/")
  tab.click("Cross out")
  tab.click("Ada: Goat first")
  expect read_row(tab, 0) == "BSV BSVG BSVG BSVG"
  tab.click("Place")
  tab.click("Ada: Goat first")
  expect read_row(tab, 0) == "G BSV BSV BSV"
}

test "a double click places a candidate, and doesn't take them back" {
  tab = open_tab("/")
  tab.double_click("Ada: Goat first")
  expect read_row(tab, 0) == "G BSV BSV BSV"
}

test "undo and redo go a mark at a time, and clearing can be undone" {
  tab = open_tab("/")
  expect tab.is_disabled("Undo") and tab.is_disabled("Redo") and tab.is_disabled("Clear the grid")
  fill_row(tab, 0, "VGSB")
  tab.click("Undo")
  expect read_row(tab, 0) == "V G BS BS"
  tab.click("Redo")
  tab.click("Clear the grid")
  tab.click("Clear it")
  expect read_row(tab, 0) == blank_row
  tab.click("Undo")
  expect read_row(tab, 0) == "V G S B"
}

test "a key that changes nothing isn't a step to undo" {
  tab = open_tab("/")
  tab.press_in("Ada's first choice", "backspace")
  expect tab.is_disabled("Undo")
}

test "marks and pencilled numbers outlast a reload" {
  tab = open_tab("/")
  tab.click("Ada: Goat first")
  tab.right_click("Ada: Baker last")
  tab.type("Your number for Goat in round 3", "7")
  tab.reload()
  expect read_row(tab, 0) == "G BSV BSV SV" and tab.value("Your number for Goat in round 3") == "7"
}

test "marks that were saved by an earlier build are still found, in their own village alone" {
  tab = open_tab("/")
  marks = `{"tool":"place","rank":"first","candidate":"goat"},`
    + `{"tool":"cross","rank":"last","candidate":"baker"}`
  rows = `{"marks":[]},`.repeat(11) + `{"marks":[` + marks + `]}`
  guess = `{"round":0,"candidate":"goat","votes":3}`
  tab.store(
    :local,
    "village/tricky/1",
    `{"grid":{"rows":[` + rows + `]},"guesses":[` + guess + `]}`,
  )
  tab.visit("/?level=tricky&village=1")
  expect read_row(tab, 11) == "G BSV BSV SV" and tab.value("Your number for Goat in round 1") == "3"
  tab.visit(each("/?level=easy&village=1", "/?level=tricky&village=2"))
  expect read_row(tab, 11) == blank_row
}

test "Easy No. 1 keeps the marks that were saved before there were names to mark" {
  tab = open_tab("/?level=easy&village=1")
  rows =
    `{"marks":[{"tool":"place","rank":"first","candidate":"vicar"}]}` + `,{"marks":[]}`.repeat(11)
  guess = `{"round":1,"candidate":"vicar","votes":3}`
  tab.store(:local, "village/easy/1", `{"grid":{"rows":[` + rows + `]},"guesses":[` + guess + `]}`)
  tab.reload()
  expect read_row(tab, 0) == "V BSG BSG BSG"
    and tab.value("Your number for Vicar in round 2") == "3"
  expect tab.texts(css(".tally-sheet .name-tag")) == ["Baker", "Squire", "Vicar", "Goat"]
  expect tab.count(css(".tally-1-squire .stamp")) == 1
    and tab.count(css(".tally-sheet .choice")) == 0
  expect tab.is_disabled("0 of 12 ballots")
}

test "two tabs share one grid, and neither can undo the other's work" {
  (one, other) = (open_tab("/"), open_tab("/"))
  one.click("Ada: Goat first")
  other.click("Bert: Vicar last")
  expect read_row(one, 1) == "BSG BSG BSG V" and read_row(other, 0) == "G BSV BSV BSV"
  expect one.is_disabled("Undo")
}

test "the puzzle can still be played when nothing can be saved" {
  tab = open_tab("/")
  tab.set_storage_full(true)
  fill_row(tab, 0, "VGSB")
  expect read_row(tab, 0) == "V G S B"
}

test "a saved row that contradicts itself isn't believed" {
  tab = open_tab("/")
  tab.click("Ada: Goat first")
  tab.click("Ada: Baker last")
  saved = tab.stored(:local, "village/easy/1") else panic("nothing was saved")
  tab.store(:local, "village/easy/1", saved.replace("baker", "goat"))
  tab.reload()
  expect read_row(tab, 0) == blank_row
}

test "the dock adds up the voters that are pointed out" {
  tab = open_tab("/")
  tab.click("Ada: Squire first")
  tab.click("Bert: Squire last")
  tab.click("Cora: Goat first")
  tab.click("Squire above Goat: 5")
  expect tab.texts(css(".note p"))
    == ["Who ranked the Squire somewhere above the Goat? By your marks, 1 did and 9 more may have."]
  tab.click("Stop pointing them out")
  expect tab.count(css(".note, .answer")) == 0
}

test "on a phone the numbers come up over the grid, and go when one is pressed" {
  set_time_limit(120s)
  tab = open_tab("/")
  tab.resize(390, 800)
  tab.tap("Lena: Goat first")
  tab.tap("Show the numbers")
  expect tab.texts(css("dialog .tally-1-goat")) == ["3 1 found"]
  tab.tap(css("dialog .tally-1-goat button"))
  expect tab.count(css("dialog")) == 0 and tab.texts(css("#voter-11 .answer")) == ["yes"]
}

test "on a touch screen 375 px wide, the tools are on one row, and the levels on one line" {
  set_time_limit(120s)
  tab = open_on_phone("/?level={each(Level.all).name}&village=1")
  place = tab.bounding_box("Place")
  for label in ["Undo", "Redo", "Clear the grid", "Show the numbers", "Hint"] {
    tool = tab.bounding_box(label)
    expect tool.y <= place.y and place.y + place.height <= tool.y + tool.height
    expect tool.width >= 40.0 and tool.x + tool.width <= 375.0
  }

  levels = Level.all.map(level => tab.bounding_box(role(:tab, level.title)))
  expect levels.all(box => box.y == levels[0].y and 0.0 <= box.x and box.x + box.width <= 375.0)
  expect not tab.overflows_horizontally(css("html, .dock, [role='tablist']"))
}

test "a tab that missed another's marks doesn't write over them" {
  tab = open_tab("/")
  tab.click("Bert: Vicar last")
  with_bert = tab.stored(:local, "village/easy/1")
  tab.click("Bert's last choice is the Vicar")
  tab.click("Cora: Goat first")
  tab.store(:local, "village/easy/1", with_bert, is_heard: false)
  (step, ada) = each(("Ada: Goat first", "G BSV BSV BSV"), ("Undo", blank_row))
  tab.click(step)
  expect read_row(tab, 0) == ada and read_row(tab, 1) == "BSG BSG BSG V"
}

test "a tab that missed another's marks doesn't redo over them" {
  tab = open_tab("/")
  tab.click("Bert: Vicar last")
  with_bert = tab.stored(:local, "village/easy/1")
  tab.click("Undo")
  tab.click("Cora: Goat first")
  tab.click("Undo")
  tab.store(:local, "village/easy/1", with_bert, is_heard: false)
  tab.click("Redo")
  expect read_row(tab, 1) == "BSG BSG BSG V" and read_row(tab, 2) == blank_row
}
