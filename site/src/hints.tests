import test_tabs { BrowserTab, css, open_tab }
import ./playing {
  blank_row, count_to_the_end, explain_after, explain_hint, fill_row, first_answer,
  follow_every_hint, follow_hint, read_out, read_row, store_grid,
}
import ./rules/ballot { Candidate, Rank }
import ./rules/marking { Tool }
import ./rules/samples
import ./rules/village { Group, name_of }
import ./hint_words

with test_tabs

test "a hint nudges, then explains, and then marks the grid as one step" {
  tab = open_tab("/")
  tab.click("Hint")
  expect tab.texts(css(".hint p")) == ["There's more to be had from the gossip about Bert."]
  expect tab.count(css(".to-place, .lit")) == 0
  tab.click("Tell me more")
  expect tab.has_text(
    css(".hint p"),
    "So Bert put the Vicar first, the Goat second and the Squire third.",
  )
  expect tab.count(css("#voter-1.lit .to-place")) == 3 and tab.count(css(".to-place")) == 3
  expect read_row(tab, 1) == blank_row
  tab.click("Mark it for me")
  expect read_row(tab, 1) == "V G S B" and tab.count(css(".hint")) == 0
  tab.click("Undo")
  expect read_row(tab, 1) == blank_row
}

test "faces to cross out are ringed differently from those to place" {
  tab = open_tab("/")
  fill_row(tab, 1, "VGSB")
  fill_row(tab, 3, "GVBS")
  explain_hint(tab)
  expect tab.name_of(css(".to-place")) == "Finn: Baker last"
  expect ["first", "second", "third"].map(rank => tab.name_of(css("#cell-5-{rank} .to-cross")))
    == ["Finn: Squire first", "Finn: Vicar second", "Finn: Goat third"]
}

test "a hint stays until the player has done all of it by hand" {
  tab = open_tab("/")
  tab.click("Hint")
  tab.click("Bert: Vicar first")
  tab.click("Bert: Goat second")
  expect tab.count(css(".hint")) == 1
  tab.click("Bert: Baker last")
  expect tab.count(css(".hint")) == 0
}

test "a wrong mark is pointed out before anything else, and only it is rubbed out" {
  tab = open_tab("/")
  tab.click("Hugo: Squire first")
  tab.right_click("Hugo: Vicar last")
  tab.click("Hint")
  expect tab.texts(css(".hint p")) == ["There's a wrong mark somewhere on Pond Row."]
  tab.click("Hint")
  expect tab.texts(css(".hint p")) == ["Hugo's row has a mark that isn't true."]
  tab.click("Rub it out")
  expect read_row(tab, 7) == "S BVG BVG BVG"
}

test "a full grid that's wrong still gets a hint, and the right one needs none" {
  tab = open_tab("/")
  store_grid(tab, samples.election(first_answer.replace("GVBS", "GBVS")))
  tab.click("Hint")
  expect tab.texts(css(".hint p")) == ["There's a wrong mark somewhere on Mill Lane."]
  store_grid(tab, samples.election(first_answer))
  expect tab.is_disabled("Hint") and tab.count(css(".hint")) == 0
}

test "a hint is put away when the marks that it rests on may have gone" {
  tab = open_tab("/")
  fill_row(tab, 1, "VGSB")
  tab.click("Hint")
  expect tab.count(css(".hint")) == 1
  for step in each("Undo", "Clear the grid/Clear it", "Hide the hint").split('/') {
    tab.click(step)
  }

  expect tab.count(css(".hint")) == 0
}

fn explain_twelfth_hint() -> BrowserTab {
  tab = open_tab("/")
  explain_after(tab, 11)
  expect tab.has_text(css(".hint p"), "By your marks and the gossip, Edie, Gwen, Joe and Lena did")
  tab
}

// The faces that have a ring of this kind, by their labels.
fn ringed(tab: BrowserTab, ring: Str) -> List<Text> {
  Group.village.voters().flat_map(voter => {
    if tab.count(css("#voter-{voter} .{ring}")) == 0 { return List<Text>() }
    Rank.all
      .flat_map(rank => Candidate.all.map(it => "{name_of(voter)}: {it.title} {rank.name}"))
      .filter(label => tab.count(css(".{ring}[aria-label='{label}']")) == 1)
  })
}

// The faces that the note's words give for this tool, by their labels.
fn worded(tab: BrowserTab, tool: Tool) -> List<Text> {
  hint_words.read_marks(tab.texts(css(".hint p"))[0]).flat_map(
    ((voters, marks)) => voters.flat_map(
      voter => marks
        .filter(mark => mark.tool == tool)
        .map(mark => "{name_of(voter)}: {mark.candidate.title} {mark.rank.name}")
    )
  )
}

test "a hint about several voters says its marks, and rings those faces and no others" {
  set_time_limit(120s)
  tab = explain_twelfth_hint()
  expect tab.has_text(
    css(".hint p"),
    "So Cora and Iris didn't put the Baker first. Hugo didn't put the Baker first or the Squire second.",
  )
  expect ringed(tab, "to-place").is_empty()
  expect ringed(tab, "to-cross")
    == ["Cora: Baker first", "Hugo: Baker first", "Hugo: Squire second", "Iris: Baker first"]
}

test "all through a village, a hint's words and its rings give the same marks" {
  set_time_limit(120s)
  tab = open_tab("/?level=stubborn&village=2")
  while tab.is_enabled("Hint") {
    explain_hint(tab)
    expect worded(tab, :place).sorted() == ringed(tab, "to-place").sorted()
    expect worded(tab, :cross).sorted() == ringed(tab, "to-cross").sorted()
    tab.click("Mark it for me")
  }
}

test "a face to place loses its ring while it's ruled out, and the hint stays" {
  tab = open_tab("/")
  explain_hint(tab)
  said = tab.texts(css(".hint p"))
  expect said[0].starts_with("The gossip about Bert is enough")
  vicar = "Bert: Vicar first"
  others: List<Text> = ["Bert: Goat second", "Bert: Squire third"]
  tab.right_click(vicar)
  expect tab.name_of(css(".ruled-out.crossed")) == vicar
  expect ringed(tab, "to-place") == others and tab.texts(css(".hint p")) == said
  tab.right_click(vicar)
  expect ringed(tab, "to-place") == [Text(vicar)] + others
  tab.click("Bert: Vicar last")
  expect read_out(tab, vicar) == "Ruled out"
  expect ringed(tab, "to-place") == others and tab.texts(css(".hint p")) == said
  tab.click("Mark it for me")
  expect read_row(tab, 1) == "V G S B"
}

// A ringed face is marked as the hint says or against it, or its candidate is placed elsewhere.
test "whatever is marked under a hint, its rings are on just those of its faces that are open" {
  set_time_limit(240s)
  tab = open_tab("/")
  kind = each("place", "cross", "elsewhere")
  var checked = 0
  while tab.is_enabled("Hint") {
    explain_hint(tab)
    (to_place, to_cross) = (worded(tab, :place), worded(tab, :cross))
    face = (to_place + to_cross)[0]
    elsewhere = Rank.all
      .map(rank => "{face.cut_last(' ').0} {rank.name}")
      .first_where(other => other != face and is_open(tab, other))
    match kind {
      "place" => tab.click(face)
      "cross" => tab.right_click(face)
      else => tab.click(elsewhere else panic("an open face has no other place"))
    }

    expect tab.count(css(".ruled-out:is(.to-place, .to-cross)")) == 0
    if tab.count(css(".hint")) == 1 {
      for (ring, faces) in [("to-place", to_place), ("to-cross", to_cross)] {
        open = faces.filter(label => is_open(tab, label))
        expect open.all(label => tab.count(css(".{ring}[aria-label='{label}']")) == 1)
        expect tab.count(css(".{ring}")) == open.size
      }

      checked += 1
    }

    tab.click("Undo")
    follow_hint(tab)
  }

  expect checked >= 5
}

fn is_open(tab: BrowserTab, face: Str) -> Bool {
  tab.count(css(".choice[aria-label='{face}']:not(.ruled-out)")) == 1
}

test "a hint is put away when a row that it rests on is typed over, crossed out or taken back" {
  set_time_limit(120s)
  tab = explain_twelfth_hint()
  tab.focus("Joe's first choice")
  for key in each("g s v b", "shift+b", "backspace").split(' ') { tab.press(key) }
  expect tab.count(css(".hint, .lit, .to-place, .to-cross")) == 0
}

test "a hint is put away when a click takes back a mark that it rests on" {
  set_time_limit(120s)
  tab = explain_twelfth_hint()
  tab.click("Joe's first choice is the Baker")
  expect tab.count(css(".hint")) == 0
}

test "a hint is put away when another tab takes back a mark, even if this one slept through it" {
  set_time_limit(120s)
  tab = explain_twelfth_hint()
  tab.store(:local, "village/easy/1", none, is_heard: false)
  if each(true, false) {
    tab.click("Cora: Vicar first")
  } else {
    tab.type("Your number for Goat in round 3", "7")
  }

  expect read_row(tab, 9) == blank_row and tab.count(css(".hint")) == 0
}

// Only gossip says that Finn counted for the Squire. The new marks rub nothing out, but deny that.
test "a hint is put away when new marks go against the gossip that it quotes" {
  set_time_limit(120s)
  tab = open_tab("/?level=easy&village=2")
  explain_after(tab, 12)
  expect tab.has_text(
    css(".hint p"),
    "By your marks and the gossip, Bert, Finn, Gwen, Hugo and Joe",
  )
  tab.click("Finn: Vicar first")
  expect tab.count(css(".hint")) == 1
  tab.click("Finn: Goat second")
  expect read_row(tab, 5) == "V G S B" and tab.count(css(".hint")) == 0
}

const copied_rumor = "Ada peeked, and copied Bert's ballot exactly."

test "a hint goes as soon as a ballot turns the rumor that it quotes red, explained or not" {
  set_time_limit(120s)
  tab = open_tab("/")
  explain_after(tab, 9)
  expect tab.texts(css(".hint p"))[0].starts_with(copied_rumor)
  if each(false, true) {
    for step in ["Hide the hint", "Hint"] { tab.click(step) }
  }

  tab.click("Ada: Baker first")
  expect tab.texts(css(".rumor.verdict-no")) == [copied_rumor]
  expect tab.count(css(".hint, .lit, .to-place, .to-cross")) == 0
  explain_hint(tab)
  expect tab.texts(css(".hint p")) == ["Ada's row has a mark that isn't true."]
}

test "it stays through a mark that the rumor allows, and one that turns another rumor red" {
  set_time_limit(120s)
  tab = open_tab("/")
  explain_after(tab, 9)
  tab.click("Ada: Vicar first")
  expect ringed(tab, "to-place") == ["Ada: Goat second", "Ada: Squire third"]
  tab.press_in("Dev's first choice", "b")
  expect tab.count(css(".rumor.verdict-no")) > 0 and tab.has_text(css(".hint p"), copied_rumor)
}

test "a hint stays through a slip that turns the number that it quotes red" {
  set_time_limit(120s)
  tab = explain_twelfth_hint()
  tab.click("Cora: Baker first")
  expect read_out(tab, "Baker in round 1: 4") == "Broken, 5 found"
  expect tab.has_text(css(".hint p"), "Exactly 4 people in the village")
}

test "a hint stays through a slip that's taken back, and a ballot that's typed again" {
  set_time_limit(120s)
  tab = explain_twelfth_hint()
  tab.click("Cora: Goat last")
  tab.click("Cora's last choice is the Goat")
  tab.focus("Joe's first choice")
  for key in ["b", "g", "s", "v"] { tab.press(key) }
  expect tab.count(css(".hint")) == 1
}

test "a hint stays when a mark is taken back from a row that it doesn't rest on" {
  tab = open_tab("/")
  tab.click("Hugo: Squire first")
  tab.click("Hint")
  tab.click("Hugo's first choice is the Squire")
  expect tab.texts(css(".hint p")) == ["There's more to be had from the gossip about Bert."]
}

// Finn voted GSVB. By now the Baker is placed last, and the hint crosses out the Vicar first.
test "marking a hint after a slip rubs out the slip, and not a right mark" {
  set_time_limit(120s)
  tab = open_tab("/")
  explain_after(tab, 16)
  tab.click("Finn: Squire third")
  tab.click("Mark it for me")
  expect read_row(tab, 5) == "G S V B"
}

test "hints alone finish a stubborn village" {
  set_time_limit(120s)
  tab = open_tab("/?level=stubborn&village=1")
  follow_every_hint(tab)
  count_to_the_end(tab)
  expect tab.is_visible("The Goat is duly elected mayor.")
}
