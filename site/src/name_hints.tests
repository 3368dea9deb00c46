// Hints in a ravenous village, as the page shows them.
import test_tabs { BrowserTab, css, wait }
import ./measuring { is_above_note }
import ./playing {
  blank_names, blank_row, count_to_the_end, explain_after, explain_hint, follow_every_hint,
  open_on_phone, open_ravenous, read_names, read_row, store_marks,
}
import ./rules/setter
import ./rules/solving
import ./hint_words

with test_tabs

// Saves what following hints would mark in No. 1, up to the first that has these words, and
// explains it.
fn explain_first_with(tab: BrowserTab, said: Str) {
  made = setter.make(:ravenous, 1)
  move = solving.moves(made)
      .first_where(it => hint_words.explanation(it.hint, made.evidence.sheet).contains(said))
    else panic("no hint says that")

  store_marks(tab, move.before, "ravenous/1")
  tab.click("Hint")
  expect tab.count(css(".to-place, .to-cross, .lit")) == 0
  tab.click("Tell me more")
  expect tab.has_text(css(".hint p"), said)
}

fn open_at_hint(said: Str) -> BrowserTab {
  tab = open_ravenous(1)
  explain_first_with(tab, said)
  tab
}

test "a hint about a name rings just the face that it says, and marks it as one step" {
  tab = open_at_hint("So the first out wasn't the Baker.")
  expect tab.name_of(css(".to-place, .to-cross")) == "First out: Baker"
  expect tab.count(css(".to-cross")) == 1 and read_names(tab) == blank_names
  tab.click("Mark it for me")
  expect read_names(tab) == "SV BSV BSV" and tab.count(css(".hint, .lit")) == 0
  tab.click("Undo")
  expect read_names(tab) == blank_names
}

test "a hint about a name goes once that's marked by hand, or a ballot that it rests on is taken back" {
  tab = open_at_hint("Hugo and Iris did, which is too many.")
  tab.right_click("Runner-up: Vicar")
  expect tab.count(css(".hint")) == 1
  if each(true, false) {
    tab.right_click("First out: Baker")
  } else {
    tab.click("Hugo's first choice is the Baker")
  }

  expect tab.count(css(".hint")) == 0
}

test "a hint is put away when a name that it rests on is taken back or overwritten, and only then" {
  tab = open_at_hint("You've named the Vicar as the first out. Exactly 1 person")
  tab.click("Second out: Squire")
  tab.click("Second out is the Squire")
  expect tab.count(css(".hint")) == 1
  tab.click(each("First out is the Vicar", "Second out: Vicar"))
  expect tab.count(css(".hint, .lit, .to-place, .to-cross")) == 0
}

test "a hint goes as soon as a name turns the rumor that it quotes red" {
  set_time_limit(120s)
  rumor = "Ada's ballot counted for the Vicar in round 2."
  tab = open_ravenous(4)
  explain_after(tab, 13)
  expect tab.texts(css(".hint p"))[0].starts_with(rumor)
  tab.click("First out: Vicar")
  expect tab.texts(css(".rumor.verdict-no")).has(rumor) and tab.count(css(".hint, .lit")) == 0
  explain_hint(tab)
  expect tab.texts(css(".hint p")) == ["The losers' names have a mark that isn't true."]
}

test "a wrong row is blamed before a wrong name, which lights the names and rings no face" {
  tab = open_ravenous(1)
  for step in ["First out: Baker", "Joe: Goat first", "Hint"] { tab.click(step) }
  expect tab.texts(css(".hint p")) == ["There's a wrong mark somewhere on Orchard End."]
  for step in ["Tell me more", "Rub it out"] { tab.click(step) }
  expect read_row(tab, 9) == blank_row and read_names(tab) == "B SV SV"
  explain_hint(tab)
  expect tab.texts(css(".hint p")) == ["The losers' names have a mark that isn't true."]
  expect tab.count(css(".name.lit")) == tab.count(css(".lit")) == 3
  expect tab.count(css(".to-place, .to-cross")) == 0
  tab.click("First out is the Baker")
  expect tab.count(css(".hint, .lit")) == 0
}

test "marking a hint after a slip in the names rubs out the slip" {
  tab = open_at_hint("So the first out wasn't the Squire.")
  tab.right_click("First out: Vicar")
  expect read_names(tab) == "S BV BV"
  tab.click("Mark it for me")
  expect read_names(tab) == "V BS BS"
}

test "on a phone, a hint about a name brings the names into sight above its note" {
  set_time_limit(120s)
  tab = open_on_phone("/?level=ravenous&village=1")
  if each(false, true) { tab.tap("Lena: Goat first") }
  explain_first_with(tab, "So the second out wasn't the Baker.")
  wait(1s)
  expect is_above_note(tab, "First out") and is_above_note(tab, "Runner-up")
}

test "the numbers stay up over the grid when a name that's marked there puts a hint away" {
  set_time_limit(120s)
  tab = open_on_phone("/?level=ravenous&village=1")
  explain_first_with(tab, "So the first out wasn't the Baker.")
  tab.tap("Show the numbers")
  tab.tap(css("dialog [aria-label='First out: Vicar']"))
  expect tab.count(css(".hint")) == 0 and read_names(tab, sheet_copy: "drawer") == "V BS BS"
}

test "hints alone finish a ravenous village, with every clue ticked and the goat in office" {
  set_time_limit(300s)
  tab = open_ravenous(each(1, 4))
  follow_every_hint(tab)

  // All that's left unticked is the two holes, where nothing has been pencilled.
  expect tab.count(css(".name .settled")) == 3 and tab.count(css(".verdict-no")) == 0
  expect tab.count(css(".verdict-maybe")) == tab.count(css(".bite + .verdict-maybe")) == 2
  count_to_the_end(tab)
  expect tab.is_visible("The Goat is duly elected mayor.")
}
