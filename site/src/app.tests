import test_tabs { css, open_tab, role }
import ./playing { blank_row, fill_row, read_row }

with test_tabs

test "the README's first deduction goes as it says" {
  tab = open_tab("/?level=easy&village=1")
  fill_row(tab, 1, "VGSB")
  expect read_row(tab, 1) == "V G S B"
  expect tab.texts(css(".rumor.verdict-yes"))
    == ["Bert voted Vicar, Goat, Squire, Baker, out loud."]
  expect tab.texts(css("#voter-0 .rumor")) == ["Ada peeked, and copied Bert's ballot exactly."]
  tab.click("Ada: Vicar first")
  expect tab.texts(css(".tally-1-vicar")) == ["3 2 found"]
}

test "each village has its own marks and its own undo" {
  tab = open_tab("/")
  tab.click("Ada: Goat first")
  tab.click("Goat in round 1: 3")
  tab.click("Next village")
  expect read_row(tab, 0) == blank_row
    and tab.is_disabled("Undo")
    and tab.count(css(".answer")) == 0
  tab.back()
  expect read_row(tab, 0) == "G BSV BSV BSV"
}

test "the instructions open and close" {
  tab = open_tab("/")
  tab.click("How to play")
  expect tab.has_text(role(:dialog), "There's exactly one answer")
  expect tab.has_text(role(:dialog), "Here the goat has eaten the losers' names too")
  expect tab.has_text(role(:dialog), "Press a voter's portrait or name to follow their ballot.")
  tab.press("escape")
  expect tab.count(role(:dialog)) == 0
}

test "the page fits the window" {
  set_time_limit(120s)
  tab = open_tab(each("/?level=stubborn&village=3", "/?level=ravenous&village=3"))
  for width in [340, 390, 680, 970, 1250] {
    tab.resize(width, 800)
    expect not tab.overflows_horizontally(css("html, .voter, .paper, .dock"))
  }
}

test "clicking at random breaks nothing" {
  set_time_limit(120s)
  open_tab(each("/", "/?level=ravenous&village=1")).run_random_steps(60)
}
