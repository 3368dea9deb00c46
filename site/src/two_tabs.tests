// One village in two tabs. clearing.tests, hints.tests and count_night.tests say what the other
// tab's marks do to a question, a hint or a count that's up.
import test_tabs { open_tab }
import ./playing { blank_row, open_ravenous, read_names, read_row }

with test_tabs

test "two tabs share one grid, and neither can undo the other's work" {
  (one, other) = (open_tab("/"), open_tab("/"))
  one.click("Ada: Goat first")
  other.click("Bert: Vicar last")
  expect read_row(one, 1) == "BSG BSG BSG V" and read_row(other, 0) == "G BSV BSV BSV"
  expect one.is_disabled("Undo")
}

test "a tab that missed another's marks doesn't write over them" {
  tab = open_tab("/")
  tab.click("Bert: Vicar last")
  with_bert = tab.stored(:local, "village/easy/1")
  tab.click("Bert's last choice is the Vicar")
  tab.click("Cora: Goat first")
  tab.store(:local, "village/easy/1", with_bert, is_heard: false)
  (step, ada) = each(("Ada: Goat first", "G BSV BSV BSV"), ("Undo", blank_row))
  tab.click(step)
  expect read_row(tab, 0) == ada and read_row(tab, 1) == "BSG BSG BSG V"
}

test "a tab that missed another's marks doesn't redo over them" {
  tab = open_tab("/")
  tab.click("Bert: Vicar last")
  with_bert = tab.stored(:local, "village/easy/1")
  tab.click("Undo")
  tab.click("Cora: Goat first")
  tab.click("Undo")
  tab.store(:local, "village/easy/1", with_bert, is_heard: false)
  tab.click("Redo")
  expect read_row(tab, 1) == "BSG BSG BSG V" and read_row(tab, 2) == blank_row
}

test "two tabs share the names, and one that slept doesn't write over them" {
  (one, other) = (open_ravenous(1), open_ravenous(1))
  one.click("First out: Vicar")
  with_vicar = one.stored(:local, "village/ravenous/1")
  other.right_click("Second out: Baker")
  expect read_names(one) == "V S B" and one.is_disabled("Undo")
  other.close()
  one.store(:local, "village/ravenous/1", with_vicar, is_heard: false)
  one.click("Ada: Goat first")
  expect read_names(one) == "V BS BS"
}
