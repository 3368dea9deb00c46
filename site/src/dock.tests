import test_tabs { css, open_tab, role }
import ./playing { blank_row, fill_row, open_on_phone, read_row }
import ./rules/level { Level }

with test_tabs

test "with the other tool, a plain click crosses out" {
  tab = open_tab("/")
  tab.click("Cross out")
  tab.click("Ada: Goat first")
  expect read_row(tab, 0) == "BSV BSVG BSVG BSVG"
  tab.click("Place")
  tab.click("Ada: Goat first")
  expect read_row(tab, 0) == "G BSV BSV BSV"
}

test "a double click places a candidate, and doesn't take them back" {
  tab = open_tab("/")
  tab.double_click("Ada: Goat first")
  expect read_row(tab, 0) == "G BSV BSV BSV"
}

test "undo and redo go a mark at a time, and clearing can be undone" {
  tab = open_tab("/")
  expect tab.is_disabled("Undo") and tab.is_disabled("Redo") and tab.is_disabled("Clear the grid")
  fill_row(tab, 0, "VGSB")
  tab.click("Undo")
  expect read_row(tab, 0) == "V G BS BS"
  tab.click("Redo")
  tab.click("Clear the grid")
  tab.click("Clear it")
  expect read_row(tab, 0) == blank_row
  tab.click("Undo")
  expect read_row(tab, 0) == "V G S B"
}

test "a key that changes nothing isn't a step to undo" {
  tab = open_tab("/")
  tab.press_in("Ada's first choice", "backspace")
  expect tab.is_disabled("Undo")
}

test "the dock adds up the voters that are pointed out" {
  tab = open_tab("/")
  tab.click("Ada: Squire first")
  tab.click("Bert: Squire last")
  tab.click("Cora: Goat first")
  tab.click("Squire above Goat: 5")
  expect tab.texts(css(".note p"))
    == ["Who ranked the Squire somewhere above the Goat? By your marks, 1 did and 9 more may have."]
  tab.click("Stop pointing them out")
  expect tab.count(css(".note, .answer")) == 0
}

test "on a phone the numbers come up over the grid, and go when one is pressed" {
  set_time_limit(120s)
  tab = open_tab("/")
  tab.resize(390, 800)
  tab.tap("Lena: Goat first")
  tab.tap("Show the numbers")
  expect tab.texts(css("dialog .tally-1-goat")) == ["3 1 found"]
  tab.tap(css("dialog .tally-1-goat button"))
  expect tab.count(css("dialog")) == 0 and tab.texts(css("#voter-11 .answer")) == ["yes"]
}

test "on a touch screen 375 px wide, the tools are on one row, and the levels on one line" {
  set_time_limit(120s)
  tab = open_on_phone("/?level={each(Level.all).name}&village=1")
  place = tab.bounding_box("Place")
  for label in ["Undo", "Redo", "Clear the grid", "Show the numbers", "Hint"] {
    tool = tab.bounding_box(label)
    expect tool.y <= place.y and place.y + place.height <= tool.y + tool.height
    expect tool.width >= 40.0 and tool.x + tool.width <= 375.0
  }

  levels = Level.all.map(level => tab.bounding_box(role(:tab, level.title)))
  expect levels.all(box => box.y == levels[0].y and 0.0 <= box.x and box.x + box.width <= 375.0)
  expect not tab.overflows_horizontally(css("html, .dock, [role='tablist']"))
}
