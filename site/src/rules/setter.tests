import codec
import sha256
import ./clue { Habit }
import ./samples

test "there's a puzzle for any level and number, and the goat comes from behind unless it's ravenous" (
  level: Level,
  number: u32,
) {
  set_time_limit(120s)
  made = make(level, number)
  losers = made.losers
  expect runoff.dropouts(made.answer) == losers and not losers.has(:goat)
  expect level == :ravenous
    or votes(made.answer, losers[..1], :goat) < votes(made.answer, losers[..1], losers[2])
  expect votes(made.answer, [], losers[0]) > 0
  expect made.evidence.sheet.has_eaten_names() == (level == :ravenous)
  expect made.evidence.sheet.tallies.size == 9 - level.holes
  expect made.evidence.head_to_heads.size == level.head_to_heads
}

test "the solver needs every piece of gossip" {
  made = make(each(Level.all), each(1, 2))
  for index in 0..made.evidence.gossip.size {
    var fewer = copy made.evidence
    _ = fewer.gossip.remove(index)
    expect not solver.leads_to(fewer, made.answer, made.losers)
  }
}

test "the gossip isn't enough without the numbers" {
  made = make(each(Level.all), each(1..=10))
  blank = Sheet { ..made.evidence.sheet, tallies: [] }
  expect not solver.leads_to(
    Evidence { sheet: blank, head_to_heads: [], gossip: made.evidence.gossip },
    made.answer,
    made.losers,
  )
}

test "every rumor that's offered is true" (topic: Topic, voter: village.Voter) {
  (ballots, losers) = (samples.comeback(), samples.comeback_losers())
  expect rumors.about(voter, topic, ballots, losers).all(rumor => rumor.holds(ballots, losers))
}

fn spell_habit(habit: Habit) -> Text {
  if habit is :exactly(paper) { samples.initials(paper) } else { "{habit}" }
}

fn spell_rumor(rumor: Clue) -> Text {
  match rumor {
    :about(voter, habit) => "{village.name_of(voter)} {spell_habit(habit)}"
    :between(voter, link, other) => "{village.name_of(voter)} {link} {village.name_of(other)}"
    :total(group, habit, total) => "{group} {spell_habit(habit)} {total}"
    :order_of_losers => "{rumor}"
  }
}

// All of a puzzle: its answer, its losers, its sheet, its head-to-heads and then each rumor.
fn transcript(level: Level, number: Int) -> List<Text> {
  made = make(level, number)
  lines: List<Text> = [
    made.answer.map(samples.initials).join(" "),
    made.losers.map(loser => Text(loser.name)).join(" "),
    samples.spell_sheet(made.evidence.sheet),
    made.evidence.head_to_heads.map(it => "{it.upper.name} {it.votes} {it.lower.name}").join(", "),
  ]

  lines + made.evidence.gossip.map(spell_rumor)
}

fn fingerprint(level: Level) -> Text {
  numbers = List.filled_by(30, index => index + 1) + [256, 65_537, 999_999]
  text = numbers.flat_map(number => transcript(level, number)).join("\n")
  codec.hex(sha256.sha256(text)[..8])
}

// Links and saved marks name a puzzle only by its level and number. If either of these two tests
// fails, the setter has changed what those mean, and game.stet needs a new key to save under.
test "each level's first puzzle stays the same" {
  expect transcript(:easy, 1) == [
    "VGSB VGSB VSGB GVBS BSVG GSVB BSVG SBGV GVSB BGSV SGVB BVGS",
    "squire vicar baker",
    "4 2 3 3 / 5 ? 4 / 5 ?",
    "squire 5 goat, baker 5 squire",
    "Bert VGSB",
    "Joe BGSV",
    "Hugo just_above(goat, vicar)",
    "Iris puts(squire, third)",
    "Kit reverses Lena",
    "Gwen BSVG",
    "Ada copies Bert",
    "Dev GVBS",
    "Kit SGVB",
    "Edie copies Gwen",
    "Finn puts(baker, last)",
    "Finn just_above(goat, squire)",
  ]

  expect transcript(:tricky, 1) == [
    "BGVS BGSV GSVB SVGB VGSB GSVB SGBV GSVB BVSG BVSG SGBV VBGS",
    "vicar squire baker",
    "4 ? ? ? / 5 3 4 / 5 7",
    "baker 6 vicar, squire 7 vicar, squire 5 goat",
    "Lena reverses Kit",
    "Joe just_above(baker, vicar)",
    "Dev counts_for(1, squire)",
    "Gwen just_above(baker, vicar)",
    "Iris copies Joe",
    "Iris puts(goat, last)",
    "Dev reverses Ada",
    "Bert swaps_bottom_two Ada",
    "Bert puts(vicar, last)",
    "Hugo counts_for(1, goat)",
    "Finn puts(vicar, third)",
    "Finn copies Hugo",
    "Lena puts(goat, third)",
    "Gwen agrees_nowhere Finn",
    "Edie agrees_on(second) Gwen",
    "Edie puts(baker, last)",
  ]

  expect transcript(:stubborn, 1) == [
    "GSVB GSBV VBGS VBGS SGBV SGVB SGVB GVBS VGBS VGSB VBGS BGVS",
    "baker squire vicar",
    "? ? 5 3 / ? 5 ? / 5 ?",
    "baker 3 vicar, squire 3 goat, baker 4 goat",
    "Bert just_above(squire, baker)",
    "Bert swaps_bottom_two Ada",
    "Iris just_above(goat, baker)",
    "Lena just_above(vicar, squire)",
    "Gwen swaps_bottom_two Edie",
    "Ada puts(squire, second)",
    "Edie just_above(baker, vicar)",
    "Gwen puts(squire, first)",
    "Iris swaps_bottom_two Joe",
    "Finn copies Gwen",
    "Hugo agrees_on(third) Edie",
  ]

  expect transcript(:ravenous, 1) == [
    "BSGV SVBG GBVS SVBG GSVB GSVB GBVS BGVS BSGV VGSB GVSB GVSB",
    "vicar squire baker",
    "1 2 3 6 / 2 3 ? / 5 ?",
    "baker 5 squire, baker 5 vicar, vicar 3 goat",
    "Ada just_above(baker, squire)",
    "lane(orchard) puts(baker, second) 0",
    "Cora just_above(vicar, squire)",
    "Lena swaps_top_two Joe",
    "lane(orchard) puts(vicar, third) 0",
    "Gwen puts(baker, second)",
    "Dev puts(squire, first)",
    "Dev copies Bert",
    "Cora puts(vicar, third)",
    "Gwen swaps_top_two Hugo",
    "Iris reverses Joe",
    "Gwen puts(squire, last)",
    "Cora favorite_is_last Bert",
    "Finn agrees_on(third) Gwen",
    "Edie agrees_on(third) Gwen",
  ]
}

// The first puzzles have few of the kinds of gossip, and a small change may leave them as they are.
test "the next puzzles stay the same, and so do some far ones" {
  set_time_limit(120s)
  (level, pinned) = each(
    (Level.easy, "95a47159160ac6df"),
    (Level.tricky, "f4b95f86730f9e91"),
    (Level.stubborn, "598114659dce8711"),
    (Level.ravenous, "e702a792b385b5b2"),
  )

  expect fingerprint(level) == pinned
}
