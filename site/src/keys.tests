import test_tabs { css, open_tab, role }
import ./playing {
  blank_names, blank_row, count_to_the_end, first_answer, open_ravenous, read_names, read_row,
  store_grid,
}
import ./rules/samples

with test_tabs

test "a ballot can be typed as its initials, which moves on to the next voter" {
  tab = open_tab("/")
  tab.focus("Ada's first choice")
  for key in ["v", "g", "s", "b", "g"] { tab.press(key) }
  expect read_row(tab, 0) == "V G S B" and read_row(tab, 1) == "G BSV BSV BSV"
  expect tab.is_focused("Bert's second choice") and tab.count(css(".cell[tabindex='0']")) == 1
}

test "typing over a ballot corrects it" {
  tab = open_tab("/")
  tab.focus("Ada's first choice")
  for key in ["v", "g", "s", "b", "up", "v", "b", "g"] { tab.press(key) }
  expect read_row(tab, 0) == "V B G S"
}

test "the arrows cross from lane to lane, and stop at the edges" {
  tab = open_tab("/")
  tab.focus("Ada's first choice")
  for key in ["up", "left", "down", "down", "down", "down", "right", "right", "right", "right"] {
    tab.press(key)
  }

  expect tab.is_focused("Edie's last choice")
}

test "Shift crosses out, and Backspace takes back what was clicked" {
  tab = open_tab("/")
  tab.click("Cora: Goat second")
  tab.press("backspace")
  expect read_row(tab, 2) == blank_row
  tab.press("shift+b")
  expect read_row(tab, 2) == "BSVG SVG BSVG BSVG"
}

test "when a choice's last face is crossed out, its oldest cross goes" {
  tab = open_tab("/")
  tab.focus("Ada's first choice")
  for key in ["shift+b", "shift+s", "shift+v"] { tab.press(key) }
  expect tab.is_visible("Ada's first choice is the Goat")
  tab.press("shift+g")
  expect tab.is_visible("Ada's first choice is the Baker")
  tab.press("delete")
  expect read_row(tab, 0) == "BG BSVG BSVG BSVG"
}

test "when a name's last face is crossed out, its oldest cross goes" {
  tab = open_ravenous(1)
  tab.focus("First out")
  for key in ["shift+b", "shift+s"] { tab.press(key) }
  expect tab.is_visible("First out is the Vicar")
  tab.press("shift+v")
  expect tab.is_visible("First out is the Baker")
  tab.press("delete")
  expect read_names(tab) == "BV BSV BSV"
}

test "among the names, Left, Right and G do nothing, and a name that's typed again is no step" {
  tab = open_ravenous(1)
  tab.focus("First out")
  for key in ["right", "left", "g"] {
    tab.press(key)
    expect tab.is_focused("First out") and tab.is_disabled("Undo")
  }

  for key in ["v", "up", "v"] { tab.press(key) }
  expect read_names(tab) == "V BS BS" and tab.is_focused("Second out")
  tab.click("Undo")
  expect read_names(tab) == blank_names and tab.is_disabled("Undo")
}

test "typing stops at the last cell of the grid" {
  tab = open_ravenous(1)
  tab.focus("Lena's last choice")
  for key in ["b", "b"] { tab.press(key) }
  expect read_row(tab, 11) == "SVG SVG SVG B" and tab.is_focused("Lena's last choice")
}

test "the tools have shortcuts" {
  tab = open_tab("/")
  tab.click("Ada: Vicar first")
  tab.press("ctrl+z")
  expect read_row(tab, 0) == blank_row
  tab.press("ctrl+shift+z")
  tab.press("x")
  tab.click("Ada: Goat last")
  expect read_row(tab, 0) == "V BSG BSG BS"
  tab.press("x")
  tab.click("Bert: Vicar first")
  expect read_row(tab, 1) == "V BSG BSG BSG"
  tab.press("h")
  expect tab.count(css(".hint")) == 1
  tab.press("escape")
  expect tab.count(css(".hint")) == 0
}

test "a letter that's typed in the tally sheet isn't a shortcut" {
  tab = open_tab("/")
  tab.press_in("Your number for Goat in round 3", "h")
  expect tab.count(css(".hint")) == 0
}

test "the shortcuts work as soon as the page opens, and after reading about them" {
  tab = open_tab("/")
  if each(false, true) {
    tab.click("How to play")
    tab.press("escape")
  }

  tab.press("h")
  expect tab.count(css(".hint")) == 1
}

test "every shortcut works wherever the focus is, outside a field or a dialog" {
  set_time_limit(300s)
  tab = open_tab("/?level=easy&village=2")
  tab.click("Ada: Vicar first")
  tab.click(css("h1"))

  // That's more than once round all that the Tab key stops at.
  for _ in 0..44 {
    if tab.count(css("input:focus")) == 0 {
      for key in ["ctrl+z", "x", "h"] { tab.press(key) }
      expect tab.count(css(".settled")) == 0 and tab.count(css(".hint")) == 1
      expect tab.attribute("Cross out", "aria-pressed") == "true"
      for key in ["escape", "x"] { tab.press(key) }
      expect tab.count(css(".hint")) == 0 and tab.attribute("Place", "aria-pressed") == "true"
      tab.press("ctrl+shift+z")
      expect tab.count(css(".settled")) == 1
    }

    tab.press("tab")
  }
}

test "a shortcut is for the village that's shown, and leaves the focus where it was" {
  tab = open_tab("/")
  tab.press_in("Next village", "enter")
  tab.press("h")
  expect tab.count(css(".hint")) == 1 and tab.is_focused("Next village")
  tab.click("Previous village")
  expect tab.count(css(".hint")) == 0
}

// The last step disables the button that had the focus.
test "no shortcut reaches the grid under the count, and Escape still closes it" {
  set_time_limit(120s)
  tab = open_tab("/")
  tab.resize(1280, 720)
  store_grid(tab, samples.election(first_answer))
  tab.click("Ada's first choice is the Vicar")
  tab.click("Ada: Vicar first")
  count_to_the_end(tab)
  if each(false, true) { tab.click(css(".announcement")) }
  expect tab.bounding_box(role(:dialog)).height > 0.0
  tab.press("ctrl+z")
  tab.press("escape")
  expect tab.count(role(:dialog)) == 0 and tab.is_enabled("Count the ballots")
}
