import test_tabs { css, open_tab, role }
import ./playing { blank_row, read_row }

with test_tabs

test "a first visit opens the first village, at an address that can be shared" {
  tab = open_tab("/")
  expect tab.address() == "/?level=easy&village=1" and tab.is_disabled("Previous village")
  expect tab.texts(css(".village span")) == ["No. 1 · Little Muddling"]
}

test "each village has its own marks and its own undo" {
  tab = open_tab("/")
  tab.click("Ada: Goat first")
  tab.click("Goat in round 1: 3")
  tab.click("Next village")
  expect read_row(tab, 0) == blank_row
    and tab.is_disabled("Undo")
    and tab.count(css(".answer")) == 0
  tab.back()
  expect read_row(tab, 0) == "G BSV BSV BSV"
}

test "each level remembers its village, and the page remembers its level" {
  tab = open_tab("/?level=tricky&village=7")
  tab.click(role(:tab, "Stubborn"))
  expect tab.address() == "/?level=stubborn&village=1" and tab.count(css(".bite")) == 5
  tab.click(role(:tab, "Tricky"))
  expect tab.address() == "/?level=tricky&village=7"
  expect open_tab("/").address() == "/?level=tricky&village=7"
}

test "a link gives a friend the same puzzle" {
  address = "/?level=stubborn&village=999999"
  (mine, theirs) = (open_tab(address), open_tab(address, browser: "phone"))
  expect mine.texts(css(".rumor")) == theirs.texts(css(".rumor"))
    and mine.is_disabled("Next village")
}

test "a mangled link opens a village all the same" {
  tab = open_tab(each("/?level=sheep&village=0", "/?village=many", "/?village=1000000"))
  expect tab.address() == "/?level=easy&village=1"
}

test "another path leads back to the village" {
  tab = open_tab("/barn")
  tab.click("Go back to the village")
  expect tab.address() == "/?level=easy&village=1"
}

test "the instructions open and close" {
  tab = open_tab("/")
  tab.click("How to play")
  expect tab.has_text(role(:dialog), "There's exactly one answer")
  expect tab.has_text(role(:dialog), "Here the goat has eaten the losers' names too")
  expect tab.has_text(role(:dialog), "Press a voter's portrait or name to follow their ballot.")
  tab.press("escape")
  expect tab.count(role(:dialog)) == 0
}

test "the link that's copied names this village" {
  tab = open_tab("/?level=tricky&village=12")
  tab.click("Copy a link to this village")
  expect (tab.copied() else "").ends_with("/?level=tricky&village=12")
  expect tab.is_visible("The link is copied. It doesn't include your marks.")
}

test "the page fits the window" {
  set_time_limit(120s)
  tab = open_tab(each("/?level=stubborn&village=3", "/?level=ravenous&village=3"))
  for width in [340, 390, 680, 970, 1250] {
    tab.resize(width, 800)
    expect not tab.overflows_horizontally(css("html, .voter, .paper, .dock"))
  }
}

test "clicking at random breaks nothing" {
  set_time_limit(120s)
  open_tab(each("/", "/?level=ravenous&village=1")).run_random_steps(60)
}
