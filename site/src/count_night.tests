import test_tabs { BrowserTab, css, open_tab, role, wait }
import ./clerk
import ./measuring { is_inside, window }
import ./playing {
  blank_row, count_to_the_end, fill_grid, fill_row, first_answer, follow_every_hint, open_on_phone,
  read_row, step_through, step_to_end, store_grid,
}
import ./rules/samples
import ./rules/village { name_of }
import ./rules/ballot { Candidate }

with test_tabs

fn start_count(ballots: Str) -> BrowserTab {
  tab = open_tab("/")
  fill_grid(tab, ballots)
  tab.click("Count the ballots")
  tab
}

// Reads the piles from where the cards are drawn: left to right, and each from the bottom up.
fn piles(tab: BrowserTab) -> List<Text> {
  cards = List.filled_by(12, voter => {
    style = tab.attribute(css("#card-{voter}"), "style") else panic("a card has no place")
    (x, rest) = (style.cut('(').1 else "").cut_text("px, ")
    (x.to_int() else -1, (rest else "").cut('p').0.to_int() else -1, Text(name_of(voter)))
  })

  [0, 160, 320, 480].map(
    x => cards
      .filter(card => card.0 == x)
      .sorted_by(card => -card.1)
      .map(card => copy card.2)
      .join(" ")
  )
}

test "the ballots can't be counted until all twelve are filled in" {
  tab = open_tab("/")
  fill_grid(tab, first_answer.first_bytes(11 * 5 - 1))
  expect tab.is_disabled("11 of 12 ballots")
  fill_row(tab, 11, "BVGS")
  expect tab.is_enabled("Count the ballots")
}

test "the ballots slide from pile to pile until the goat takes office" {
  set_time_limit(120s)
  tab = start_count(first_answer)
  expect piles(tab) == ["", "", "", ""]
  wait(2s)
  expect piles(tab) == ["Edie Gwen Joe Lena", "Hugo Kit", "Ada Bert Cora", "Dev Finn Iris"]
  expect tab.texts(css(".total")) == ["4", "2", "3", "3"]
  wait(3.2s)
  expect tab.texts(css(".podium.out .title")) == ["Squire"]
  expect tab.texts(css(".total")) == ["4", "2", "3", "3"]
  wait(3.2s)
  expect piles(tab) == ["Edie Gwen Joe Lena Hugo", "", "Ada Bert Cora", "Dev Finn Iris Kit"]
  expect tab.is_visible("Round 2. The Squire's pile moves on: 1 to the Baker and 1 to the Goat.")
  wait(6.4s)
  expect piles(tab) == ["Edie Gwen Joe Lena Hugo", "", "", "Dev Finn Iris Kit Ada Bert Cora"]
  expect tab.texts(css(".baker .total, .goat .total")) == ["5", "7"]
    and tab.count(css(".mayor")) == 0
  wait(6.4s)
  expect tab.is_visible("The Goat is duly elected mayor.") and tab.count(css(".mayor")) == 1
  expect tab.texts(css(".epilogue, .objection")) == ["Her first act was to eat the budget."]
  tab.click("Another village")
  expect tab.address() == "/?level=easy&village=2" and tab.count(role(:dialog)) == 0
  expect read_row(tab, 0) == blank_row
}

test "the last village has no other to go on to" {
  set_time_limit(120s)
  tab = open_tab("/?level=easy&village=999999")
  follow_every_hint(tab)
  count_to_the_end(tab)
  expect tab.texts(css(".commentary p"))
    == ["The Goat is duly elected mayor.", "Her first act was to appoint a cabinet of three hens."]
  expect not tab.is_visible("Another village")
}

test "whoever wins or ties, each scene has a clerk's words, totals and stamps" {
  set_time_limit(120s)
  ballots = samples.election(
    each(
      // The goat drops out in each round, and Ada's ballot is with the last round's loser.
      "SBVG SBVG SBVG SBVG SBVG BSVG BSVG BSVG BSVG VBSG VBSG GBSV",
      "BSVG BSVG BSVG BSVG BSVG VSBG VSBG VSBG VSBG GVSB GVSB SVGB",
      "GSVB GSVB GSVB GSVB GSVB SBVG SBVG SBVG SBVG BSVG BSVG BSVG",
      // The goat wins, but not in the order that's on the sheet.
      "BSVG BVSG GBSV SGBV VGSB BGVS SVGB GSVB BSGV GVBS SGVB BVGS",
      // There's a tie in each round.
      "BSVG BSVG BSVG BSVG BSVG GSVB GSVB GSVB GSVB GSVB SGVB VGSB",
      "BSVG BSVG BSVG BSVG BSVG BSVG GSVB GSVB GSVB SGVB SGVB VSGB",
      "BSVG BSVG BSVG BSVG BSVG BSVG GSVB GSVB GSVB SGVB SGVB VGSB",
    )
  )

  tab = open_tab("/")
  store_grid(tab, ballots)
  tab.click("Count the ballots")
  expect tab.texts(css(".total")).all(total => total.is_empty())
    and tab.count(css(".out-stamp")) == 0
  for still in clerk.watch(ballots) {
    tab.click("Step on")
    expect tab.texts(css(".announcement")) == [still.said]
    expect tab.texts(css(".total")) == still.totals
    expect tab.texts(css(".podium.out .title")) == still.out
    expect tab.count(css(".out-stamp")) == still.out.size
      and tab.count(css(".struck")) == 12 * still.out.size
  }

  expect tab.is_disabled("Step on") and tab.count(css(".mayor, .epilogue")) == 0
  expect tab.has_text(css(".objection"), "That isn't how it went.")
  expect not tab.is_visible("Another village") and tab.is_visible("Back to the grid")
}

test "in a landslide, every card is in sight, above the table and clear of the others" {
  set_time_limit(120s)
  (ballots, totals) = each(
    ("BSVG BSVG BSVG BSVG BSVG BSVG BSVG BSVG BSVG BSVG BSVG BSVG", "12 0 0 0"),
    ("BSVG BSVG BSVG BSVG BSVG BSVG GSVB GSVB GSVB SBGV SBGV VBSG", "9   3"),
  )

  tab = open_tab("/")
  tab.resize(1280, 720)
  tab.set_reduced_motion(true)
  store_grid(tab, samples.election(ballots))
  tab.click("Count the ballots")
  step_through(tab, () => {
    (picture, table) = (tab.bounding_box(css(".stage")), tab.bounding_box(css(".stage .table-top")))
    cards = tab.bounding_boxes(css(".stage .paper > rect"))
    expect cards.size == 12

    // The dialog would scroll if the picture were too tall for the window.
    (frame, buttons) = (tab.bounding_box(role(:dialog)), tab.bounding_box("Step back"))
    expect frame.y <= picture.y and buttons.y + buttons.height <= frame.y + frame.height
    for card in cards {
      expect picture.y <= card.y and card.y + card.height <= table.y
      expect picture.x <= card.x and card.x + card.width <= picture.x + picture.width
      expect cards.count(other => other.overlaps(card)) == 1
    }

    // Each podium's number is how many cards stand over it.
    for candidate in Candidate.all {
      plinth = tab.bounding_box(css(".podium.{candidate.name} .plinth"))
      over = cards.count(card => plinth.x < card.x + card.width / 2.0 < plinth.x + plinth.width)
      expect over == (tab.texts(css(".podium.{candidate.name} .total")).join("").to_int() else 0)
    }
  })

  expect tab.texts(css(".total")).join(" ") == totals
}

// Nothing has to be scrolled to, no card covers another, and those in a pile of up to seven are
// legible.
fn expect_readable_on_phone(tab: BrowserTab) {
  (frame, picture) = (tab.bounding_box(role(:dialog)), tab.bounding_box(css(".stage")))
  expect is_inside(frame, window(375, 667))
  expect tab.bounding_boxes(css("dialog :is(h2, .stage, .total, p, button)"))
    .all(part => is_inside(part, frame))

  cards = tab.bounding_boxes(css(".stage .paper > rect"))
  names = tab.bounding_boxes(css(".stage .paper text"))
  faces = tab.bounding_boxes(css(".stage .pick use"))
  expect cards.size == 12 and names.size == 12 and faces.size == 48
  for voter, card in cards {
    expect is_inside(card, picture) and cards.count(other => other.overlaps(card)) == 1
    expect is_inside(names[voter], card)
    if cards.count(other => other.x == card.x) > 7 { continue }

    // A line of this type is less than 1.2 times as high as the size that it's set at.
    expect names[voter].height >= 11.0 * 1.2
    picks = faces[4 * voter..4 * voter + 4]
    for face in picks {
      expect face.width >= 14.0 and card.x <= face.x and face.x + face.width <= card.x + card.width
      expect picks.count(other => other.overlaps(face)) == 1 and not face.overlaps(names[voter])
    }
  }
}

test "on a phone, every scene can be read without scrolling" {
  set_time_limit(300s)
  (village, ballots) = each(
    (1, first_answer),
    // A pile of seven ends as one of nine, and the first round mustn't shrink to make room for it.
    (1, "BSVG BSVG BSVG BSVG BSVG BSVG BSVG GSVB GSVB GSVB SBGV SBGV"),
    (1, "BSVG BSVG BSVG BSVG BSVG BSVG BSVG BSVG BSVG BSVG BSVG BSVG"),
    // This has the longest name of a village, and the longest announcement.
    (51, "BSVG BSVG BSVG SBVG SBVG SBVG GBVS GBVS GBVS VBGS VBGS VBSG"),
  )

  tab = open_on_phone("/?level=easy&village={village}", has_touch_screen: each(false, true))
  tab.set_reduced_motion(true)
  store_grid(tab, samples.election(ballots), village: "easy/{village}")
  tab.click("Count the ballots")
  step_through(tab, () => expect_readable_on_phone(tab))
}

// No. 52 has the longest name of a village, and these ballots get the longest announcement.
test "on a phone, an objection to the names fits too" {
  set_time_limit(120s)
  tab = open_on_phone("/?level=ravenous&village=52")
  tab.set_reduced_motion(true)
  ballots = "BSVG BSVG BSVG SBVG SBVG SBVG GBVS GBVS GBVS VBGS VBGS VBSG"
  store_grid(tab, samples.election(ballots), village: "ravenous/52")
  for step in ["First out: Baker", "Second out: Squire"] { tab.click(step) }
  count_to_the_end(tab)
  expect tab.has_text(css(".objection"), "You named the Baker, the Squire and the Vicar")
  expect_readable_on_phone(tab)
}

test "the count follows the window, and keeps its one-line cards in a wide one" {
  set_time_limit(120s)
  tab = open_tab("/")
  tab.resize(1280, 720)
  tab.set_reduced_motion(true)
  store_grid(tab, samples.election(first_answer))
  tab.click("Count the ballots")
  for _ in 0..5 { tab.click("Step on") }
  wide = tab.bounding_boxes(css(".stage, #card-0 > rect"))
  expect wide.map(box => "{box.width.to_fixed(0)} by {box.height.to_fixed(0)}")
    == ["752 by 456", "178 by 40"]
  tab.resize(375, 667)
  expect_readable_on_phone(tab)
  tab.resize(1280, 720)
  expect tab.bounding_boxes(css(".stage, #card-0 > rect")) == wide
}

test "a card shows its voter's ballot, with the choice that counts and those that are out" {
  tab = start_count(first_answer)
  for _ in 0..5 { tab.click("Step on") }
  expect tab.texts(css("#card-2 text")) == ["Cora"] and tab.count(css("#card-2.vicar")) == 1
  faces = [".struck", ".struck", ".counted", ":not(.struck, .counted)"]
  for rank, name in ["vicar", "squire", "goat", "baker"] {
    expect tab.attribute(
      css("#card-2 > g:nth-of-type({rank + 2}) > .pick{faces[rank]} use"),
      "href",
    ) == "#face-{name}"
  }
}

test "stepping pauses the count, and it can be played again from the top" {
  tab = start_count(first_answer)
  tab.click("Step on")
  wait(1m)
  expect tab.is_visible("Round 1. Each ballot goes to its first choice.")
  step_to_end(tab)
  tab.click("Replay")
  expect tab.is_disabled("Step back")
  wait(2s)
  tab.click("Pause")
  wait(1m)
  expect tab.is_visible("Round 1. Each ballot goes to its first choice.")
}

test "a count that's closed part way starts over" {
  tab = start_count(first_answer)
  wait(6s)
  tab.press("escape")
  tab.click("Count the ballots")
  expect tab.is_disabled("Step back")
}

test "a wrong lower choice keeps the goat out of office, though the count never reaches it" {
  tab = start_count(first_answer.replace("GVBS", "GBVS"))
  step_to_end(tab)
  expect tab.texts(css(".commentary p")) == [
    "The Goat beats the Baker by 7 votes to 5.",
    "The right winner, but not the right ballots. They break 1 clue, marked in red.",
  ]

  expect tab.count(css(".mayor")) == 0
  tab.click("Back to the grid")
  expect tab.texts(css(".verdict-no")) == ["Dev voted Goat, Vicar, Baker, Squire, out loud."]
}

test "the objection counts each broken rumor and number" {
  tab = open_tab("/")
  store_grid(tab, samples.election(first_answer.replace("GVBS", "GBVS").replace("BGSV", "BSGV")))
  count_to_the_end(tab)
  expect tab.has_text(css(".objection"), "They break 3 clues, marked in red.")
  tab.click("Back to the grid")

  // Dev's and Joe's own words, and both sides of the Squire against the Goat.
  expect tab.count(css(".rumor.verdict-no")) == 2
    and tab.texts(css(".figure.verdict-no strong")) == ["5", "7"]
}

test "ballots that tie stop the count" {
  tab = start_count(first_answer.replace("VSGB", "BSGV"))
  step_to_end(tab)
  expect tab.texts(css(".commentary p")) == [
    "There's a tie between the Squire and the Vicar, and the count can't go on.",
    "That isn't how it went. On the night, the Squire, the Vicar and the Baker dropped out in that order, with no ties.",
  ]
}

test "the count ends if another tab changes the ballots, and doesn't come back by itself" {
  tab = start_count(first_answer)
  step_to_end(tab)
  other = open_tab("/")
  other.click("Clear the grid")
  other.click("Clear it")
  expect tab.count(role(:dialog)) == 0
  other.click("Undo")
  expect tab.count(role(:dialog)) == 0 and tab.is_enabled("Count the ballots")
}
