// Steps and questions that the page tests share.
import json
import test_tabs { BrowserTab, css, open_blank_tab, open_tab }
import ./rules/ballot { Rank }
import ./rules/marks { Grid, Mark }
import ./rules/samples
import ./rules/village { Ballots, Voter, name_of }

// The first puzzle's answer, worked out by hand from what the page shows.
//
//          Baker  Squire  Vicar  Goat
// Round 1    4      2       3     3
// Round 2    5      -       3     4
// Round 3    5      -       -     7
pub const first_answer = "VGSB VGSB VSGB GVBS BSVG GSVB BSVG SBGV GVSB BGSV SGVB BVGS"

// Ravenous No. 1's answer. Its losers are the Vicar, the Squire and the Baker.
pub const ravenous_answer = "BSGV SVBG GBVS SVBG GSVB GSVB GBVS BGVS BSGV VGSB GVSB GVSB"

pub fn open_ravenous(number: Int) -> BrowserTab { open_tab("/?level=ravenous&village={number}") }

pub fn open_on_phone(
  address: Str,
  width: Int = 375,
  height: Int = 667,
  has_touch_screen: Bool = true,
) -> BrowserTab {
  tab = open_blank_tab()
  if has_touch_screen { tab.add_touch_screen() }
  tab.resize(width, height)
  tab.visit(address)
  tab
}

// Fills a blank row from initials such as "VGSB". The last place fills itself.
pub fn fill_row(tab: BrowserTab, voter: Voter, initials: Str) {
  paper = samples.ballot(initials)
  for rank in Rank.all[..3] {
    tab.click("{name_of(voter)}: {paper.at(rank).title} {rank.name}")
  }
}

pub fn fill_grid(tab: BrowserTab, ballots: Str) {
  for voter, initials in ballots.split(' ').list() { fill_row(tab, voter, initials) }
}

// Saves a full grid for a village, which is quicker than clicking it in.
pub fn store_grid(tab: BrowserTab, ballots: Ballots, village: Str = "easy/1") {
  var grid = Grid.blank()
  for voter, paper in ballots {
    for rank in Rank.all {
      grid.add(:on_row(voter, Mark { tool: :place, rank, candidate: paper.at(rank) }))
    }
  }

  store_marks(tab, grid, village)
}

pub fn store_marks(tab: BrowserTab, grid: Grid, village: Str) {
  tab.store(:local, "village/{village}", "\{\"grid\":{json.encode(grid)}\}")
}

pub fn explain_hint(tab: BrowserTab) {
  tab.click("Hint")
  tab.click("Tell me more")
}

pub fn follow_hint(tab: BrowserTab) {
  explain_hint(tab)
  tab.click("Mark it for me")
}

// Follows this many hints, and has the next one explained.
pub fn explain_after(tab: BrowserTab, followed: Int) {
  for _ in 0..followed { follow_hint(tab) }
  explain_hint(tab)
}

pub fn follow_every_hint(tab: BrowserTab) {
  while tab.is_enabled("Hint") { follow_hint(tab) }
}

// Steps through the rest of a count that's up, with a check of each scene.
pub fn step_through(tab: BrowserTab, check_scene: fn()) {
  while tab.is_enabled("Step on") {
    tab.click("Step on")
    check_scene()
  }
}

pub fn step_to_end(tab: BrowserTab) {
  step_through(tab, () => {})
}

pub fn count_to_the_end(tab: BrowserTab) {
  tab.click("Count the ballots")
  step_to_end(tab)
}

// What a screen reader says of a control, after its label.
pub fn read_out(tab: BrowserTab, target: Str) -> Text? { tab.attribute(target, "aria-description") }

fn read_cell(tab: BrowserTab, cell: Str) -> Text {
  shown = ["baker", "squire", "vicar", "goat"].filter(
    name => tab.count(css("{cell} button:not(.ruled-out) use[href='#face-{name}']")) == 1
  )

  shown.map(name => name.first_bytes(1).upper_ascii()).join("")
}

// Reads a row back as the initials that each cell has left, as in "G BSV BSV SV".
pub fn read_row(tab: BrowserTab, voter: Voter) -> Text {
  Rank.all.map(rank => read_cell(tab, "#cell-{voter}-{rank.name}")).join(" ")
}

pub const blank_row = "BSVG BSVG BSVG BSVG"

// Reads the three eaten names back in the same way, as in "V BS BS".
pub fn read_names(tab: BrowserTab, sheet_copy: Str = "page") -> Text {
  [0, 1, 2].map(round => read_cell(tab, "#name-{sheet_copy}-{round}")).join(" ")
}

pub const blank_names = "BSV BSV BSV"
