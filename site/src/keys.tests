import test_tabs { css, open_tab, role }
import ./playing { blank_row, count_to_the_end, first_answer, read_row, store_grid }
import ./rules/samples

with test_tabs

test "a ballot can be typed as its initials, which moves on to the next voter" {
  tab = open_tab("/")
  tab.focus("Ada's first choice")
  for key in ["v", "g", "s", "b", "g"] { tab.press(key) }
  expect read_row(tab, 0) == "V G S B" and read_row(tab, 1) == "G BSV BSV BSV"
  expect tab.is_focused("Bert's second choice") and tab.count(css(".cell[tabindex='0']")) == 1
}

test "typing over a ballot corrects it" {
  tab = open_tab("/")
  tab.focus("Ada's first choice")
  for key in ["v", "g", "s", "b", "up", "v", "b", "g"] { tab.press(key) }
  expect read_row(tab, 0) == "V B G S"
}

test "the arrows cross from lane to lane, and stop at the edges" {
  tab = open_tab("/")
  tab.focus("Ada's first choice")
  for key in ["up", "left", "down", "down", "down", "down", "right", "right", "right", "right"] {
    tab.press(key)
  }

  expect tab.is_focused("Edie's last choice")
}

test "Shift crosses out, and Backspace takes back what was clicked" {
  tab = open_tab("/")
  tab.click("Cora: Goat second")
  tab.press("backspace")
  expect read_row(tab, 2) == blank_row
  tab.press("shift+b")
  expect read_row(tab, 2) == "BSVG SVG BSVG BSVG"
}

test "the tools have shortcuts" {
  tab = open_tab("/")
  tab.click("Ada: Vicar first")
  tab.press("ctrl+z")
  expect read_row(tab, 0) == blank_row
  tab.press("ctrl+shift+z")
  tab.press("x")
  tab.click("Ada: Goat last")
  expect read_row(tab, 0) == "V BSG BSG BS"
  tab.press("x")
  tab.click("Bert: Vicar first")
  expect read_row(tab, 1) == "V BSG BSG BSG"
  tab.press("h")
  expect tab.count(css(".hint")) == 1
  tab.press("escape")
  expect tab.count(css(".hint")) == 0
}

test "a letter that's typed in the tally sheet isn't a shortcut" {
  tab = open_tab("/")
  tab.press_in("Your number for Goat in round 3", "h")
  expect tab.count(css(".hint")) == 0
}

test "the shortcuts work as soon as the page opens, and after reading about them" {
  tab = open_tab("/")
  if each(false, true) {
    tab.click("How to play")
    tab.press("escape")
  }

  tab.press("h")
  expect tab.count(css(".hint")) == 1
}

test "every shortcut works wherever the focus is, outside a field or a dialog" {
  set_time_limit(300s)
  tab = open_tab("/?level=easy&village=2")
  tab.click("Ada: Vicar first")
  tab.click(css("h1"))

  // That's more than once round all that the Tab key stops at.
  for _ in 0..44 {
    if tab.count(css("input:focus")) == 0 {
      for key in ["ctrl+z", "x", "h"] { tab.press(key) }
      expect tab.count(css(".settled")) == 0 and tab.count(css(".hint")) == 1
      expect tab.attribute("Cross out", "aria-pressed") == "true"
      for key in ["escape", "x"] { tab.press(key) }
      expect tab.count(css(".hint")) == 0 and tab.attribute("Place", "aria-pressed") == "true"
      tab.press("ctrl+shift+z")
      expect tab.count(css(".settled")) == 1
    }

    tab.press("tab")
  }
}

test "a shortcut is for the village that's shown, and leaves the focus where it was" {
  tab = open_tab("/")
  tab.press_in("Next village", "enter")
  tab.press("h")
  expect tab.count(css(".hint")) == 1 and tab.is_focused("Next village")
  tab.click("Previous village")
  expect tab.count(css(".hint")) == 0
}

// The last step disables the button that had the focus.
test "no shortcut reaches the grid under the count, and Escape still closes it" {
  set_time_limit(120s)
  tab = open_tab("/")
  tab.resize(1280, 720)
  store_grid(tab, samples.election(first_answer))
  tab.click("Ada's first choice is the Vicar")
  tab.click("Ada: Vicar first")
  count_to_the_end(tab)
  if each(false, true) { tab.click(css(".announcement")) }
  expect tab.bounding_box(role(:dialog)).height > 0.0
  tab.press("ctrl+z")
  tab.press("escape")
  expect tab.count(role(:dialog)) == 0 and tab.is_enabled("Count the ballots")
}
