// Which village an address opens, and what the page says if it names none.
import test_tabs { BrowserTab, becomes_true, css, open_tab, role, wait }
import ./playing { open_on_phone, read_row }
import ./rules/level { Level }

with test_tabs

test "a first visit opens the first village, at an address that can be shared" {
  tab = open_tab("/")
  expect tab.address() == "/?level=easy&village=1" and tab.is_disabled("Previous village")
  expect tab.texts(css(".village span")) == ["No. 1 · Little Muddling"]
}

test "each level remembers its village, and the page remembers its level" {
  tab = open_tab("/?level=tricky&village=7")
  tab.click(role(:tab, "Stubborn"))
  expect tab.address() == "/?level=stubborn&village=1" and tab.count(css(".bite")) == 5
  tab.click(role(:tab, "Tricky"))
  expect tab.address() == "/?level=tricky&village=7"
  expect open_tab("/").address() == "/?level=tricky&village=7"
}

test "a link gives a friend the same puzzle" {
  address = "/?level=stubborn&village=999999"
  (mine, theirs) = (open_tab(address), open_tab(address, browser: "phone"))
  expect mine.texts(css(".rumor")) == theirs.texts(css(".rumor"))
    and mine.is_disabled("Next village")
}

test "the link that's copied names this village" {
  tab = open_tab("/?level=tricky&village=12")
  tab.click("Copy a link to this village")
  expect (tab.copied() else "").ends_with("/?level=tricky&village=12")
  expect tab.is_visible("The link is copied. It doesn't include your marks.")
}

test "another path leads back to the village" {
  tab = open_tab("/barn")
  tab.click("Go back to the village")
  expect tab.address() == "/?level=easy&village=1"
}

const mangled: List<Text> = [
  "/?level=easy&village=5.", "/?level=Ravenous&village=3",
  "/?level=tricky&village=0", "/?level=tricky&village=1000000",
  "/?level=sheep&village=0", "/?village=many", "/?village=1000000",
]

fn notice(village: Str) -> Text { "That link doesn't name a village, so this is {village}." }

fn shows_a_notice(tab: BrowserTab) -> Bool { tab.has_text(css("body"), "That link") }

fn visit_two_villages() -> BrowserTab {
  tab = open_tab("/?level=tricky&village=7")
  tab.visit("/?level=easy&village=50")
  tab
}

test "a mangled link opens the village that was last seen, says so, and moves no place" {
  set_time_limit(120s)
  tab = visit_two_villages()
  tab.click("Ada: Vicar first")
  for address in mangled {
    tab.visit(address)
    expect tab.address() == "/?level=easy&village=50" and read_row(tab, 0) == "V BSG BSG BSG"
    expect tab.is_visible(notice("Easy No. 50"))
    tab.reload()
    expect not shows_a_notice(tab)
  }

  tab.click(role(:tab, "Tricky"))
  expect tab.address() == "/?level=tricky&village=7"
}

test "in a new browser it opens the first village, and the notice is in sight on a phone" {
  set_time_limit(120s)
  tab = open_on_phone(each(mangled))
  expect tab.address() == "/?level=easy&village=1"
  box = tab.bounding_box(css(".toast", showing: notice("Easy No. 1")))
  expect 0.0 <= box.x and box.x + box.width <= 375.0
  expect 0.0 <= box.y and box.y + box.height <= tab.bounding_box(css(".dock")).y
}

test "what a link leaves out is taken from where the player was, with no notice" {
  set_time_limit(120s)
  tab = visit_two_villages()
  for (address, opened) in [
    ("/?level=tricky", "/?level=tricky&village=7"),
    ("/?level=stubborn", "/?level=stubborn&village=1"),
    ("/?village=9", "/?level=stubborn&village=9"),
    ("/", "/?level=stubborn&village=9"),
    ("/?level=ravenous&village=999999&from=mail", "/?level=ravenous&village=999999"),
  ] {
    tab.visit(address)
    expect tab.address() == opened and not shows_a_notice(tab)
  }
}

// One part of an address, with what a person would take it to say.
type Part<T> = absent | unreadable(Text) | readable(Text, T)

fn spell<T>(name: Str, part: Part<T>) -> Text {
  match part {
    :absent => ""
    :unreadable(text) | :readable(text, _) => "&{name}={text}"
  }
}

const levels: List<Part<Level>> = [
  :readable("tricky", :tricky), :unreadable("Tricky"), :readable("easy", :easy), :unreadable(""),
  :absent, :unreadable("easy."), :readable("stubborn", :stubborn),
]

const numbers: List<Part<Int>> = [
  :unreadable("5."), :readable("3", 3), :unreadable(""), :absent, :unreadable("0"),
  :readable("999999", 999_999), :unreadable("1000000"), :unreadable("5%"), :readable("007", 7),
]

test "whatever an address has for a level and a number, it opens that village or says it can't" {
  set_time_limit(960s)
  tab = open_tab("/")
  var last = Level.easy, places = Map.of(Level.all, level => (level, 1))

  // The lists' sizes share no factor, so this tries every pair, and the places keep changing.
  for step in 0..levels.size * numbers.size {
    (level, number) = (levels[step % levels.size], numbers[step % numbers.size])
    saved = tab.stored(:local, "bookmarks")
    tab.visit("/?from=mail" + spell("level", level) + spell("village", number))
    if level is :unreadable(_) or number is :unreadable(_) {
      expect tab.is_visible(notice("{last.title} No. {places[last]}"))
      expect tab.stored(:local, "bookmarks") == saved
    } else {
      if level is :readable(_, named) { last = named }
      if number is :readable(_, named) { places[last] = named }
      expect not shows_a_notice(tab)
    }

    expect tab.address() == "/?level={last.name}&village={places[last]}"
    expect tab.texts(css(".village span"))[0].starts_with("No. {places[last]} ·")
  }
}

test "the notice is read out, and stays until it's dismissed or the village changes" {
  tab = open_tab("/?level=easy&village=5.")
  wait(10m)
  expect tab.has_text(css("[aria-live], [role='alert'], [role='status']"), notice("Easy No. 1"))
  tab.click(each("OK", "Next village"))
  expect becomes_true(1s, () => not shows_a_notice(tab))
}

test "Back and Forward open the villages that they name, and bring no notice back" {
  tab = open_tab("/?level=easy&village=5.")
  for step in ["Next village", role(:tab, "Tricky")] { tab.click(step) }
  tab.back()
  tab.back()
  expect tab.address() == "/?level=easy&village=1" and not shows_a_notice(tab)
  tab.forward()
  expect tab.texts(css(".village span")) == ["No. 2 · Nether Bleating"]
}

test "Back to another path stays there, and moves no place" {
  tab = visit_two_villages()
  tab.visit("/barn?level=tricky&village=9")
  for step in ["Go back to the village", "Next village"] { tab.click(step) }
  tab.back()
  saved = tab.stored(:local, "bookmarks")
  tab.back()
  expect tab.address() == "/barn?level=tricky&village=9"
  expect tab.stored(:local, "bookmarks") == saved
}

test "a village that's opened in another tab doesn't move this one" {
  tab = open_tab(each("/", "/?level=easy", "/?village=none"))
  _ = open_tab("/?level=easy&village=50")
  expect tab.address() == "/?level=easy&village=1"
  expect tab.texts(css(".village span")) == ["No. 1 · Little Muddling"]
}
