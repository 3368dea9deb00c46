import test_tabs { css, open_tab, role }
import ./playing { blank_row, read_row }

with test_tabs

test "each village has its own marks and its own undo" {
  tab = open_tab("/")
  tab.click("Ada: Goat first")
  tab.click("Goat in round 1: 3")
  tab.click("Next village")
  expect read_row(tab, 0) == blank_row
    and tab.is_disabled("Undo")
    and tab.count(css(".answer")) == 0
  tab.back()
  expect read_row(tab, 0) == "G BSV BSV BSV"
}

test "the instructions open and close" {
  tab = open_tab("/")
  tab.click("How to play")
  expect tab.has_text(role(:dialog), "There's exactly one answer")
  expect tab.has_text(role(:dialog), "Here the goat has eaten the losers' names too")
  expect tab.has_text(role(:dialog), "Press a voter's portrait or name to follow their ballot.")
  tab.press("escape")
  expect tab.count(role(:dialog)) == 0
}

test "the page fits the window" {
  set_time_limit(120s)
  tab = open_tab(each("/?level=stubborn&village=3", "/?level=ravenous&village=3"))
  for width in [340, 390, 680, 970, 1250] {
    tab.resize(width, 800)
    expect not tab.overflows_horizontally(css("html, .voter, .paper, .dock"))
  }
}

test "clicking at random breaks nothing" {
  set_time_limit(120s)
  open_tab(each("/", "/?level=ravenous&village=1")).run_random_steps(60)
}
