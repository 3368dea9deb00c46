// The question that the eraser asks.
import test_tabs { BrowserTab, css, open_tab, role }
import ./playing { blank_row, open_on_phone, read_row }

with test_tabs

const vicar_first = "V BSG BSG BSG"

fn is_asking(tab: BrowserTab) -> Bool { tab.count(css("dialog.confirm")) == 1 }

test "the eraser asks first, and Escape or Enter keeps the marks and the hint" {
  tab = open_tab("/")
  tab.click("Ada: Vicar first")
  tab.click("Hint")
  for key in ["escape", "enter"] {
    tab.click("Clear the grid")
    expect is_asking(tab) and tab.is_visible("Clear this village's grid?")
    expect tab.texts(css("dialog button")).sorted() == ["Clear it", "Keep my marks"]
    expect tab.is_focused("Keep my marks") and read_row(tab, 0) == vicar_first
    tab.press(key)
    expect not is_asking(tab) and read_row(tab, 0) == vicar_first and tab.count(css(".hint")) == 1
    expect tab.is_focused("Clear the grid")
  }

  tab.reload()
  expect read_row(tab, 0) == vicar_first
}

test "a yes clears the marks as one step, and leaves pencilled numbers" {
  tab = open_tab("/")
  tab.click("Ada: Vicar first")
  tab.click("Lena: Baker first")
  tab.type("Your number for Goat in round 3", "7")
  tab.click("Clear the grid")
  tab.click("Clear it")
  expect not is_asking(tab) and tab.count(css(".settled, .ruled-out")) == 0
  expect tab.value("Your number for Goat in round 3") == "7"
  tab.click("Undo")
  expect read_row(tab, 0) == vicar_first and read_row(tab, 11) == "B SVG SVG SVG"
}

test "no shortcut gets past the question, and saying no leaves Undo, Redo and the hint" {
  set_time_limit(120s)
  tab = open_tab("/")
  for step in ["Ada: Vicar first", "Lena: Baker first", "Undo", "Hint", "Tell me more"] {
    tab.click(step)
  }

  (hint, saved) = (tab.texts(css(".hint p")), tab.stored(:local, "village/easy/1"))
  tab.click("Clear the grid")

  // A click on the words takes the focus off the buttons.
  if each(false, true) {
    tab.click(css("dialog *", text: "Clear this village's grid?"))
  }

  for key in ["ctrl+z", "x", "h"] { tab.press(key) }
  if each(false, true) { tab.press("escape") } else { tab.click("Keep my marks") }
  expect not is_asking(tab) and tab.stored(:local, "village/easy/1") == saved
  expect tab.texts(css(".hint p")) == hint and tab.attribute("Place", "aria-pressed") == "true"
  tab.click("Redo")
  expect read_row(tab, 11) == "B SVG SVG SVG"
  tab.click("Undo")
  tab.click("Undo")
  expect read_row(tab, 0) == blank_row and tab.is_disabled("Undo")
}

test "an Escape that's held down closes the question, and leaves the hint" {
  tab = open_tab("/")
  for step in ["Ada: Vicar first", "Hint", "Clear the grid"] { tab.click(step) }
  tab.key_down("escape")
  tab.key_repeat("escape")
  tab.key_up("escape")
  expect not is_asking(tab) and tab.count(css(".hint")) == 1
}

test "the question goes when the village changes, and both villages keep their marks" {
  tab = open_tab("/")
  tab.click("Ada: Vicar first")
  tab.click("Next village")
  tab.click("Bert: Vicar first")
  tab.click("Clear the grid")
  tab.back()
  expect tab.address() == "/?level=easy&village=1" and not is_asking(tab)
  expect read_row(tab, 0) == vicar_first
  tab.click("Clear the grid")
  tab.forward()
  expect not is_asking(tab) and read_row(tab, 1) == vicar_first

  // It can be asked again, and the yes is for this village alone.
  tab.click("Clear the grid")
  tab.click("Clear it")
  expect read_row(tab, 1) == blank_row
  tab.back()
  expect read_row(tab, 0) == vicar_first
}

test "the question goes if another tab changes the marks, but not if it pencils a number" {
  (one, other) = (open_tab("/"), open_tab("/"))
  one.click("Ada: Vicar first")
  one.click("Clear the grid")
  other.type("Your number for Goat in round 3", "7")
  expect is_asking(one)
  other.click("Bert: Vicar first")
  expect not is_asking(one) and read_row(one, 0) == vicar_first and read_row(one, 1) == vicar_first
}

test "a tab that missed another's marks doesn't clear them unseen" {
  tab = open_tab("/")
  tab.click("Ada: Vicar first")
  tab.click("Bert: Vicar first")
  with_bert = tab.stored(:local, "village/easy/1")
  tab.click("Undo")
  tab.click("Clear the grid")
  tab.store(:local, "village/easy/1", with_bert, is_heard: false)
  tab.click("Clear it")
  expect read_row(tab, 0) == vicar_first and read_row(tab, 1) == vicar_first
}

test "a grid that couldn't be saved can still be cleared" {
  tab = open_tab("/")
  tab.set_storage_full(true)
  tab.click("Ada: Vicar first")
  tab.click("Clear the grid")
  tab.click("Clear it")
  expect read_row(tab, 0) == blank_row
}

test "on a phone, a second stray tap can't land on the yes" {
  set_time_limit(120s)
  tab = open_on_phone("/")
  tab.tap("Ada: Vicar first")
  eraser = tab.bounding_box("Clear the grid")
  tab.tap("Clear the grid")
  expect not tab.bounding_box("Clear it").overlaps(eraser)
  tab.tap("Keep my marks")
  expect read_row(tab, 0) == vicar_first
}
