import test_tabs { css, open_tab }
import ./playing { blank_row, fill_row, read_row }
import ./rules/evidence { Spot }
import ./rules/level { Level }
import ./rules/setter
import ./words

with test_tabs

test "a click places a candidate, and rules them out of that voter's other ranks" {
  tab = open_tab("/")
  tab.click("Ada: Goat second")
  expect read_row(tab, 0) == "BSV G BSV BSV" and read_row(tab, 1) == blank_row
  tab.click("Ada: Goat last")
  expect read_row(tab, 0) == "BSV BSV BSV G"
  tab.click("Ada's last choice is the Goat")
  expect read_row(tab, 0) == blank_row
}

test "a right click crosses a face out, and another brings it back" {
  tab = open_tab("/")
  tab.right_click("Kit: Vicar first")
  expect read_row(tab, 10) == "BSG BSVG BSVG BSVG" and tab.count(css(".crossed")) == 1
  tab.right_click("Kit: Vicar first")
  expect read_row(tab, 10) == blank_row
}

test "the last place fills itself, and can be opened again" {
  tab = open_tab("/")
  fill_row(tab, 3, "GVBS")
  expect read_row(tab, 3) == "G V B S"
  tab.click("Dev's last choice is the Squire")
  expect read_row(tab, 3) == "G V BS BS"
}

// The other tests find controls by their labels, which a sighted player never sees.
test "the names and headings that are printed are those of the rows and cells under them" {
  tab = open_tab("/")
  expect Lane.all.map(
    lane => tab.texts(css("[aria-label='{lane.title}'] :is(h2, .who span)")).join(", ")
  )
    == [
      "Mill Lane, Ada, Bert, Cora, Dev",
      "Pond Row, Edie, Finn, Gwen, Hugo",
      "Orchard End, Iris, Joe, Kit, Lena",
    ]

  expect tab.texts(css("[aria-label=\"Joe's ballot\"] .who span")) == ["Joe"]
  expect tab.texts(css("[aria-label='Pond Row'] header .ranks span"))
    == ["first", "second", "third", "last"]
  fill_row(tab, 9, "VGBS")
  expect tab.texts(css("#voter-9 .settled span")) == ["Vicar", "Goat", "Baker", "Squire"]
}

test "gossip is beside the voter that it's about" {
  tab = open_tab("/")
  expect tab.texts(css("[aria-label=\"Bert's ballot\"] li"))
    == ["Bert voted Vicar, Goat, Squire, Baker, out loud.", "See also Ada."]
  expect tab.count(css("[aria-label=\"Cora's ballot\"] li")) == 0
  expect tab.count(css(".rumor")) == 12
  expect tab.texts(css("#voter-6 .mention, #voter-11 .mention"))
    == ["See also Edie.", "See also Kit."]
}

test "gossip is ticked when the marks keep it, and flagged when they break it" {
  tab = open_tab("/")
  expect tab.count(css(".rumor.verdict-maybe")) == 12
  tab.click("Iris: Squire third")
  expect tab.texts(css(".rumor.verdict-yes"))
    == ["Iris put the Squire third, and still doffs a cap."]
  tab.click("Edie: Goat first")
  tab.click("Gwen: Baker first")
  expect tab.texts(css(".rumor.verdict-no")) == ["Edie peeked, and copied Gwen's ballot exactly."]
  expect tab.name_of(css(".rumor.verdict-yes .verdict")) == "Fits"
  expect tab.name_of(css(".rumor.verdict-no .verdict")) == "Broken"
}

test "every piece of gossip that the answer rests on is shown, once" {
  (level, number) = (each(Level.all), each(3, 4))
  made = setter.make(level, number)
  tab = open_tab("/?level={level.name}&village={number}")
  expect tab.texts(css(".rumor")).sorted()
    == made.evidence.gossip
      .map(rumor => words.sentence(rumor, made.evidence.sheet.orders()))
      .sorted()
}

// Between them, these villages have every kind of rumor.
test "each rumor is shown at its own spot" {
  set_time_limit(120s)
  (level, number) = (each(Level.all), each(1, 2, 3, 4, 5, 6, 7, 999_999))
  made = setter.make(level, number)
  tab = open_tab("/?level={level.name}&village={number}")
  expected = Lane.all.flat_map(lane => {
    spots = [Spot.over(lane)] + Group.lane(lane).voters().map(voter => Spot.beside(voter))
    spots.map(
      spot => made.evidence.gossip_at(spot)
        .map(rumor => words.sentence(rumor, made.evidence.sheet.orders()))
    )
  })

  shown = Lane.all.flat_map(lane => {
    rows = Group.lane(lane).voters().map(voter => "#voter-{voter}")
    (["[aria-label='{lane.title}'] header"] + rows).map(spot => tab.texts(css("{spot} .rumor")))
  })

  expect shown == expected
}

test "a narrow window hides no gossip" {
  set_time_limit(120s)
  tab = open_tab("/?level=stubborn&village=3")
  for width in [340, 680, 970] {
    tab.resize(width, 800)
    drawn = tab.bounding_boxes(css(".rumor")).count(box => box.width > 0.0 and box.height > 0.0)
    expect drawn == setter.make(:stubborn, 3).evidence.gossip.size
  }
}

test "gossip about a whole lane is at the top of that lane" {
  tab = open_tab("/?level=stubborn&village=3")
  expect tab.texts(css("[aria-label='Pond Row'] header .rumor"))
    == ["Nobody on Pond Row put the Goat last."]
}
