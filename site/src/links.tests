// Which village an address opens, and what the page says if it names none.
import test_tabs { BrowserTab, css, open_tab, role }
import ./playing { open_on_phone, read_row }

with test_tabs

const mangled: List<Text> = [
  "/?level=easy&village=5.", "/?level=Ravenous&village=3",
  "/?level=tricky&village=0", "/?level=tricky&village=1000000",
]

fn notice(village: Str) -> Text { "That link doesn't name a village, so this is {village}." }

fn shows_a_notice(tab: BrowserTab) -> Bool { tab.has_text(css("body"), "That link") }

fn visit_two_villages() -> BrowserTab {
  tab = open_tab("/?level=tricky&village=7")
  tab.visit("/?level=easy&village=50")
  tab
}

test "a mangled link opens the village that was last seen, says so, and moves no place" {
  set_time_limit(120s)
  tab = visit_two_villages()
  tab.click("Ada: Vicar first")
  for address in mangled {
    tab.visit(address)
    expect tab.address() == "/?level=easy&village=50" and read_row(tab, 0) == "V BSG BSG BSG"
    expect tab.is_visible(notice("Easy No. 50"))
    tab.reload()
    expect not shows_a_notice(tab)
  }

  tab.click(role(:tab, "Tricky"))
  expect tab.address() == "/?level=tricky&village=7"
}

test "in a new browser it opens the first village, and the notice is in sight on a phone" {
  set_time_limit(120s)
  tab = open_on_phone(each(mangled))
  expect tab.address() == "/?level=easy&village=1"
  box = tab.bounding_box(notice("Easy No. 1"))
  expect 0.0 <= box.x and box.x + box.width <= 375.0
  expect 0.0 <= box.y and box.y + box.height <= tab.bounding_box(css(".dock")).y
}

test "what a link leaves out is taken from where the player was, with no notice" {
  set_time_limit(120s)
  tab = visit_two_villages()
  for (address, opened) in [
    ("/?level=tricky", "/?level=tricky&village=7"),
    ("/?level=stubborn", "/?level=stubborn&village=1"),
    ("/?village=9", "/?level=stubborn&village=9"),
    ("/", "/?level=stubborn&village=9"),
    ("/?level=ravenous&village=999999&from=mail", "/?level=ravenous&village=999999"),
  ] {
    tab.visit(address)
    expect tab.address() == opened and not shows_a_notice(tab)
  }
}
