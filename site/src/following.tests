// Pressing a voter to follow their ballot. Easy No. 1 puts out the Squire, the Vicar and the Baker.
import test_tabs { BrowserTab, css, open_tab, role }
import ./playing { blank_row, first_answer, open_on_phone, ravenous_answer, read_row, store_grid }
import ./rules/ballot { Candidate, Rank, all_ballots }
import ./rules/level { Level }
import ./rules/runoff { Losers, all_orders }
import ./rules/samples
import ./rules/setter
import ./rules/village { name_of }
import ./words

with test_tabs

fn follow(tab: BrowserTab, name: Str) { tab.click("Follow {name}'s ballot") }

// Whichever notes are up, from the part of the dock that's read out.
fn note(tab: BrowserTab) -> Text { tab.texts(css(".dock [role='status'] .note p")).join(" | ") }

fn blank_note(name: Str) -> Text {
  "{name}'s ballot. Round 1: the Baker, the Squire, the Vicar or the Goat."
    + " Round 2: the Baker, the Vicar or the Goat. Round 3: the Baker or the Goat."
}

// What each box says, from the top row down. It's "no" for a dimmed one, which has no label.
fn boxes(tab: BrowserTab, within: Str = "aside") -> List<Text> {
  labels = tab.texts(css("{within} .tally-sheet :is(.answer, .dimmed)"))
  expect tab.count(css(".dimmed .answer")) == 0 and labels.size == 9
  labels.map(label => if label.contains("found") { "no" } else { label })
}

// The same in one line, with a slash between the sheet's rows.
fn sheet(tab: BrowserTab) -> Text {
  var said = boxes(tab).reversed()
  rows = [1, 2, 3, 4].map(row => tab.count(css("aside tbody tr:nth-child({row}) .entry")))
  var parts = List<Text>()
  for size in rows {
    if not parts.is_empty() { parts.push("/") }
    for _ in 0..size { parts.push(said.pop() else panic("a box is missing")) }
  }

  parts.join(" ")
}

fn expect_nobody_followed(tab: BrowserTab) {
  expect tab.count(css(".note:not(.hint), .lit, .who [aria-pressed='true'], .answer, .dimmed")) == 0
}

test "on a blank grid a ballot could be anywhere, and following it isn't a mark" {
  tab = open_tab("/")
  tab.click(css(each("#voter-0 .portrait", "#voter-0 .who span")))
  expect note(tab) == blank_note("Ada")
  expect boxes(tab).all(box => box == "maybe") and tab.count(css(".answer")) == 9
  expect tab.count(css(".lit")) == 1 and tab.count(css("#voter-0.lit [aria-pressed='true']")) == 1
  expect tab.is_disabled("Undo") and tab.stored(:local, "village/easy/1") is none
  tab.click(each("Follow Ada's ballot", "Stop following this ballot"))
  expect_nobody_followed(tab)
}

test "a followed ballot keeps up with the marks, and isn't followed after a reload" {
  tab = open_tab("/")
  follow(tab, "Ada")
  for face in ["Ada: Squire first", "Ada: Vicar second"] { tab.click(face) }
  start = "Ada's ballot. Round 1: the Squire. Round 2: the Vicar."
  expect note(tab) == "{start} Round 3: the Baker or the Goat."
  expect sheet(tab) == "no no maybe / yes / no yes / no no maybe"
  tab.right_click("Ada: Goat last")
  expect note(tab) == "{start} Round 3: the Goat."
  expect sheet(tab) == "no no no / yes / no yes / no no yes"
  tab.click("Undo")
  expect note(tab) == "{start} Round 3: the Baker or the Goat."
  tab.reload()
  expect read_row(tab, 0) == "S V BG BG"
  expect_nobody_followed(tab)
}

test "it keeps up with another tab's marks and with Clear, and is followed in one tab only" {
  (tab, other) = (open_tab("/"), open_tab("/"))
  follow(tab, "Kit")
  other.click("Kit: Goat first")
  expect note(tab) == "Kit's ballot. Round 1: the Goat. Round 2: the Goat. Round 3: the Goat."
  expect_nobody_followed(other)
  for step in ["Clear the grid", "Clear it"] { tab.click(step) }
  expect note(tab) == blank_note("Kit")
}

test "a number, a voter and another voter each take the place of the last" {
  tab = open_tab("/")
  tab.click("Bert: Goat last")
  follow(tab, "Bert")
  expect note(tab)
    == "Bert's ballot. Round 1: the Baker, the Squire or the Vicar. Round 2: the Baker or the Vicar."
      + " Round 3: the Baker."
  expect sheet(tab) == "maybe maybe yes / maybe / maybe maybe / no no no"
  tab.click("Baker in round 3: 5")
  expect tab.count(css(".tally-sheet :is(.answer, .dimmed)")) == 0
  expect note(tab)
    == "Who counted for the Baker in round 3? By your marks, 1 did and 11 more may have."
  expect tab.texts(css("#voter-1 .answer")) == ["yes"]
  follow(tab, "Cora")
  expect note(tab) == blank_note("Cora")
  expect tab.count(css(".voter .answer, .figure[aria-pressed='true']")) == 0
  follow(tab, "Dev")
  expect note(tab) == blank_note("Dev")
  expect tab.count(css(".lit")) == 1 and tab.count(css("#voter-3.lit")) == 1
}

test "the losers go out as the sheet has them, even if the ballots would tie" {
  tab = open_tab("/")
  store_grid(tab, samples.election("SBVG ".repeat(12).trim()))
  follow(tab, "Lena")
  expect note(tab) == "Lena's ballot. Round 1: the Squire. Round 2: the Baker. Round 3: the Baker."
  expect sheet(tab) == "no yes yes / yes / no no / no no no"
}

test "in a solved village, each ballot has one pile in each round" {
  tab = open_tab("/")
  store_grid(tab, samples.election(first_answer))
  follow(tab, "Hugo")
  expect note(tab) == "Hugo's ballot. Round 1: the Squire. Round 2: the Baker. Round 3: the Baker."
  follow(tab, "Cora")
  expect note(tab) == "Cora's ballot. Round 1: the Vicar. Round 2: the Vicar. Round 3: the Goat."
  var totals = List.filled(9, 0)
  for voter in 0..12 {
    follow(tab, name_of(voter))
    said = boxes(tab)
    expect said.count(box => box == "yes") == 3 and not said.has("maybe")
    for index, box in said { totals[index] += Int(box == "yes") }
  }

  expect totals == [4, 5, 5, 2, 3, 3, 3, 4, 7]
}

test "at Ravenous, a ballot is followed by the names that are marked" {
  tab = open_tab("/?level=ravenous&village=1")
  store_grid(tab, samples.election(ravenous_answer), village: "ravenous/1")
  follow(tab, "Bert")
  expect note(tab)
    == "Bert's ballot. Round 1: the Squire. Round 2: the Squire or the Vicar."
      + " Round 3: the Baker, the Squire or the Vicar."
  expect sheet(tab) == "maybe / maybe maybe / maybe maybe yes / no no no"
  for face in ["First out: Vicar", "Second out: Squire"] { tab.click(face) }
  expect note(tab) == "Bert's ballot. Round 1: the Squire. Round 2: the Squire. Round 3: the Baker."
  expect sheet(tab) == "no / yes yes / no no yes / no no no"
  follow(tab, "Joe")
  expect note(tab) == "Joe's ballot. Round 1: the Vicar. Round 2: the Goat. Round 3: the Goat."
  expect sheet(tab) == "yes / no no / no no no / no yes yes"
  expect tab.texts(css(".entry:has(.bite) .answer")) == ["yes", "yes"]
}

test "the keyboard reaches a voter, and a hint, Escape or another village puts their note away" {
  set_time_limit(120s)
  tab = open_tab("/?level=tricky&village=1")
  tab.press_in("Hint", "enter")
  expect tab.count(css(".hint")) == 1
  for _ in 0..20 {
    if not tab.is_focused("Follow Dev's ballot") { tab.press("shift+tab") }
  }

  tab.press("enter")
  shown = note(tab)
  expect shown.starts_with("Dev's ballot. Round 1: ") and tab.count(css(".note")) == 1
  expect boxes(tab).all(box => box == "maybe")
  tab.press("h")
  expect tab.count(css(".hint")) == 1
  expect_nobody_followed(tab)
  tab.press("space")
  expect note(tab) == shown
  tab.press("escape")
  expect_nobody_followed(tab)
  tab.press("enter")
  expect note(tab) == shown
  tab.click("Next village")
  expect_nobody_followed(tab)
  tab.back()
  expect_nobody_followed(tab)
}

test "the keys that mark a ballot do nothing while the focus is on a voter" {
  tab = open_tab("/")
  tab.click("Ada: Goat first")
  tab.press_in("Follow Dev's ballot", "enter")
  for key in ["backspace", "b", "shift+v", "down"] { tab.press(key) }
  expect read_row(tab, 0) == "G BSV BSV BSV" and read_row(tab, 3) == blank_row
  expect tab.is_focused("Follow Dev's ballot")
}

// A plain model of Finn's ballot, with the Baker first and the Goat anywhere but second. Each way
// that it could go is the candidate whose pile it's in, and that pile's row by when they went out.
fn ways_to_go(orders: [Losers], round: Int) -> List<(Candidate, Int)> {
  open = all_ballots.filter(paper => paper.first == :baker and paper.second != :goat)
  orders.flat_map(losers => open.map(paper => {
    ranked = Rank.all.map(rank => paper.at(rank))
    pile = ranked.filter(candidate => not losers[..round].has(candidate))[0]
    (pile, losers.find(pile) else 3)
  }))
}

fn expected_note(orders: [Losers]) -> Text {
  rounds = [0, 1, 2].map(round => {
    piles = Candidate.all.filter(one => ways_to_go(orders, round).any(way => way.0 == one))
    " Round {round + 1}: {words.listed(piles.map(words.the), by: "or")}."
  })

  "Finn's ballot." + rounds.join("")
}

fn expected_boxes(orders: [Losers], rows: [Int]) -> List<Text> {
  rows.flat_map(row => [0, 1, 2].filter(round => round <= row).map(round => {
    ways = ways_to_go(orders, round)
    hits = ways.count(way => way.1 == row)
    Text(if hits == 0 { "no" } else if hits == ways.size { "yes" } else { "maybe" })
  }))
}

// Checks the note and the boxes against the model, and then each box against pressing its number.
fn expect_agreement(tab: BrowserTab, orders: [Losers], rows: [Int]) {
  for face in ["Finn: Baker first", "Follow Finn's ballot"] { tab.click(face) }
  tab.right_click("Finn: Goat second")
  expect note(tab) == expected_note(orders) and boxes(tab) == expected_boxes(orders, rows)
  var pointed_out = List<Text>()
  for index, row in rows {
    for round in 0..=min(row, 2) {
      tab.click(css("tbody tr:nth-child({index + 1}) > :nth-child({round + 2}) .figure"))
      pointed_out.extend(tab.texts(css("#voter-5 .answer")))
    }
  }

  expect pointed_out == expected_boxes(orders, rows)
}

// Between them, these villages have all six orders of losers.
test "the note, the boxes and pressing a number agree, whoever went out when" {
  set_time_limit(120s)
  (level, number) = (each(Level.easy, :tricky, :stubborn), each(1, 2, 3, 6, 999_999))
  losers = setter.make(level, number).losers
  tab = open_tab("/?level={level.name}&village={number}")
  expect_agreement(tab, [losers], Candidate.all.map(candidate => losers.find(candidate) else 3))
}

// The model knows only the marks, so a village whose true order showed through would fail.
test "they agree while names are missing too, and give none away" {
  set_time_limit(120s)
  tab = open_tab("/?level=ravenous&village={each(1..=8)}")
  is_crossed = each(false, true)
  if is_crossed { tab.right_click("Runner-up: Baker") }
  orders = all_orders.filter(losers => not is_crossed or losers[2] != :baker)
  expect_agreement(tab, orders, [0, 1, 2, 3])
}

// All that's saved, marked, ticked or found, and which village it's of.
fn progress(tab: BrowserTab) -> List<Text> {
  tab.stored_keys(:local).map(key => tab.stored(:local, key) else "")
    + tab.texts(css(".figure, .rumor.verdict-yes, .verdict-no, .settled"))
    + ["{tab.count(css(".verdict-yes"))} {tab.count(css(".ruled-out"))}", tab.address()]
}

test "following changes no mark, tick or count, and leaves Undo and Redo their steps" {
  set_time_limit(120s)
  tab = open_tab("/?level={each(Level.all).name}&village=1")
  for name in ["Ada", "Bert", "Cora", "Dev", "Edie"] { tab.click("{name}: Squire first") }
  for step in ["Undo", "Cross out"] { tab.click(step) }
  before = progress(tab)
  for name in ["Ada", "Edie", "Lena", "Lena"] {
    follow(tab, name)
    expect progress(tab) == before
  }

  tab.click("Redo")
  expect read_row(tab, 4) == "S BVG BVG BVG"
  follow(tab, "Edie")
  tab.click("Undo")
  expect progress(tab) == before
}

fn expect_labels_cover_nothing(tab: BrowserTab, within: Str) {
  covered = tab.bounding_boxes(css("{within} .entry :is(strong, input, small)"))
  for label in tab.bounding_boxes(css("{within} .entry .answer")) {
    expect not covered.any(box => box.overlaps(label))
  }
}

test "on a phone the note fits, and the numbers that come up have the labels too" {
  set_time_limit(120s)
  tab = open_on_phone("/")
  tab.tap("Follow Ada's ballot")
  expect note(tab) == blank_note("Ada")
  (shown, place) = (tab.bounding_box(css(".note p")), tab.bounding_box("Place"))
  expect 0.0 <= shown.x and shown.x + shown.width <= 375.0
  expect 0.0 <= shown.y and shown.y + shown.height <= place.y and place.y + place.height <= 667.0
  expect tab.bounding_box("Hint").y <= place.y
  expect not tab.overflows_horizontally(css("html, .dock, .note p, .voter, .paper"))
  tab.tap("Show the numbers")
  expect boxes(tab, within: "dialog").all(box => box == "maybe")
  expect_labels_cover_nothing(tab, "dialog")
  if each(false, true) { tab.press("escape") } else { tab.tap("Back to the grid") }
  expect tab.count(css("dialog")) == 0 and note(tab) == blank_note("Ada")
}

test "a name that's marked over the grid moves the labels, and a number there takes over" {
  set_time_limit(120s)
  tab = open_on_phone("/?level=ravenous&village=1")
  for step in ["Ada: Squire first", "Follow Ada's ballot", "Show the numbers"] { tab.tap(step) }
  expect boxes(tab, within: "dialog")[..2] == ["maybe", "maybe"]
  tab.tap(css("dialog [aria-label='First out: Squire']"))
  expect boxes(tab, within: "dialog")[..2] == ["yes", "no"]
  expect not tab.overflows_horizontally(css("dialog, .paper"))
  tab.tap(css("dialog .tally-1-first_out button"))
  expect tab.count(css("dialog, .tally-sheet .answer")) == 0
  expect tab.texts(css("#voter-0 .answer")) == ["yes"]
}

// If the sheet grew, a second tap on a phone would miss the voter and might mark a face.
test "labels cover no number, tick or count, and make the sheet no taller" {
  set_time_limit(120s)
  level = each(Level.easy, :ravenous)
  tab = open_on_phone("/?level={level.name}&village=1")
  if each(false, true) {
    store_grid(tab, setter.make(level, 1).answer, village: "{level.name}/1")
  }

  for width in [375, 1280] {
    tab.resize(width, 667)
    height = tab.bounding_box(css(".tally-sheet")).height
    tab.tap("Follow Ada's ballot")
    expect_labels_cover_nothing(tab, "aside")
    expect tab.bounding_box(css(".tally-sheet")).height == height
    tab.tap("Follow Ada's ballot")
  }
}

test "a sheet that's scrolled half out of sight doesn't have its headings over its boxes" {
  set_time_limit(120s)
  tab = open_on_phone("/")
  tab.tap("Follow Ada's ballot")
  expect tab.bounding_box(css(".tally-1-baker")).y < 0.0
  for heading in tab.bounding_boxes(css(".tally-sheet thead th")) {
    expect not tab.bounding_boxes(css(".entry")).any(box => box.overlaps(heading))
  }
}
