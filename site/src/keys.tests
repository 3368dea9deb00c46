import test_tabs { css, open_tab }
import ./playing { blank_row, read_row }

with test_tabs

test "a ballot can be typed as its initials, which moves on to the next voter" {
  tab = open_tab("/")
  tab.focus("Ada's first choice")
  for key in ["v", "g", "s", "b", "g"] { tab.press(key) }
  expect read_row(tab, 0) == "V G S B" and read_row(tab, 1) == "G BSV BSV BSV"
  expect tab.is_focused("Bert's second choice") and tab.count(css(".cell[tabindex='0']")) == 1
}

test "typing over a ballot corrects it" {
  tab = open_tab("/")
  tab.focus("Ada's first choice")
  for key in ["v", "g", "s", "b", "up", "v", "b", "g"] { tab.press(key) }
  expect read_row(tab, 0) == "V B G S"
}

test "the arrows cross from lane to lane, and stop at the edges" {
  tab = open_tab("/")
  tab.focus("Ada's first choice")
  for key in ["up", "left", "down", "down", "down", "down", "right", "right", "right", "right"] {
    tab.press(key)
  }

  expect tab.is_focused("Edie's last choice")
}

test "Shift crosses out, and Backspace takes back what was clicked" {
  tab = open_tab("/")
  tab.click("Cora: Goat second")
  tab.press("backspace")
  expect read_row(tab, 2) == blank_row
  tab.press("shift+b")
  expect read_row(tab, 2) == "BSVG SVG BSVG BSVG"
}

test "the tools have shortcuts" {
  tab = open_tab("/")
  tab.click("Ada: Vicar first")
  tab.press("ctrl+z")
  expect read_row(tab, 0) == blank_row
  tab.press("ctrl+shift+z")
  tab.press("x")
  tab.click("Ada: Goat last")
  expect read_row(tab, 0) == "V BSG BSG BS"
  tab.press("x")
  tab.click("Bert: Vicar first")
  expect read_row(tab, 1) == "V BSG BSG BSG"
  tab.press("h")
  expect tab.count(css(".hint")) == 1
  tab.press("escape")
  expect tab.count(css(".hint")) == 0
}

test "a letter that's typed in the tally sheet isn't a shortcut" {
  tab = open_tab("/")
  tab.press_in("Your number for Goat in round 3", "h")
  expect tab.count(css(".hint")) == 0
}

test "the shortcuts work as soon as the page opens, and after reading about them" {
  tab = open_tab("/")
  if each(false, true) {
    tab.click("How to play")
    tab.press("escape")
  }

  tab.press("h")
  expect tab.count(css(".hint")) == 1
}
