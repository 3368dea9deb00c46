import test_tabs { css, open_tab }
import ./playing { explain_hint }

with test_tabs

test "a number, a hint and a voter each take the one note, and leave nothing of the last" {
  tab = open_tab("/")
  (note, rings) = (css(".note p"), css(".to-place, .to-cross"))
  explain_hint(tab)
  tab.type("Your number for Goat in round 3", "7")
  expect tab.count(css(".hint")) == 1 and tab.count(rings) == 3

  tab.click("Baker in round 1: 4")
  expect tab.count(rings) == 0
  expect tab.texts(note)
    == ["Who counted for the Baker in round 1? By your marks, 0 did and 12 more may have."]

  tab.click("Hint")
  expect tab.texts(note) == ["There's more to be had from the gossip about Bert."]
  expect tab.count(rings) == 0 and tab.count(css(".answer")) == 0

  for step in ["Follow Ada's ballot", "Ada: Goat first", "Undo", "Redo"] { tab.click(step) }
  expect tab.texts(note)
    == ["Ada's ballot. Round 1: the Goat. Round 2: the Goat. Round 3: the Goat."]
}

test "a hint's close button keeps the focus while the hint is explained" {
  tab = open_tab("/")
  tab.click("Hint")
  tab.press_in("Hide the hint", "h")
  expect tab.is_visible("Mark it for me") and tab.is_focused("Hide the hint")
}
