// However a phone is held, a note leaves room for the grid.
import test_tabs { BrowserTab, becomes_true, css, open_tab, wait }
import ./measuring { is_above_note, is_inside, window }
import ./playing { explain_after, explain_hint, follow_hint, open_on_phone }

with test_tabs

fn expect_note_fits(tab: BrowserTab, width: Int, height: Int) {
  (note, words) = (tab.bounding_box(css(".note")), tab.bounding_box(css(".note p")))
  expect note.height <= F64(height / 3)
  expect is_inside(note, window(width, height))
  expect is_inside(words, note) and not tab.overflows_horizontally(css(".dock, .note p"))
  for button in tab.bounding_boxes(css(".note button")) {
    expect is_inside(button, note) and not button.overlaps(words)
  }
}

// There, a hint's buttons go under its words.
fn expect_hint_fits_upright_phone(tab: BrowserTab) {
  expect_note_fits(tab, 375, 667)
  words = tab.bounding_box(css(".hint p"))
  for label in ["Mark it for me", "Hide the hint"] {
    expect words.y + words.height <= tab.bounding_box(label).y
  }
}

fn shows_last_words(tab: BrowserTab) -> Bool {
  words = tab.bounding_box(css(".hint p"))
  last = tab.bounding_box(css(".hint p b:last-of-type"))
  last.y + last.height <= words.y + words.height
}

type Scrolling = by_touch | by_keyboard

fn expect_words_scroll(tab: BrowserTab, how: Scrolling) {
  expect not shows_last_words(tab)
  if how == :by_touch {
    tab.finger_down(css(".hint p"), 100.0, 95.0)
    tab.finger_move(css(".hint p"), 100.0, -100.0)
    tab.finger_up()
  } else {
    tab.press_in("Mark it for me", "shift+tab")
    expect tab.is_focused(css(".hint p"))
    tab.press("end")
  }

  expect becomes_true(5s, () => shows_last_words(tab))
}

test "on a phone, a hint of 22 marks takes a third of the height, with its buttons in sight" {
  set_time_limit(120s)
  tab = open_on_phone("/?level=stubborn&village=2", has_touch_screen: each(false, true))
  explain_after(tab, 11)
  wait(1s)
  expect tab.texts(css(".hint p"))[0].ends_with(
    "So Bert didn't put the Vicar first, the Baker second, the Vicar second, the Goat third or the Squire last."
      + " Dev, Edie, Finn and Joe didn't put the Vicar first or the Goat last."
      + " Gwen didn't put the Vicar first, the Goat second, the Vicar third or the Goat last."
      + " Hugo didn't put the Vicar first, the Squire second, the Baker third, the Goat third or the Goat last."
  )
  expect tab.count(css(".to-place, .to-cross")) == 22
  expect_hint_fits_upright_phone(tab)

  // The first row that it's about has been scrolled clear of the note.
  expect is_above_note(tab, css("#voter-1"))
}

// This is the longest hint in the first 150 villages of each level below Ravenous.
test "a long hint's words scroll, by touch and by keyboard" {
  set_time_limit(120s)
  tab = open_on_phone("/?level=stubborn&village=52")
  explain_after(tab, 15)
  wait(1s)
  expect_hint_fits_upright_phone(tab)
  expect_words_scroll(tab, each(Scrolling.all))
  expect_hint_fits_upright_phone(tab)
}

// This is the longest hint that's known.
test "on a phone on its side, a long hint takes a third of the height, and its words scroll" {
  set_time_limit(240s)
  tab = open_on_phone("/?level=ravenous&village=997785", width: 740, height: 360)
  explain_after(tab, 16)
  wait(1s)
  said = tab.texts(css(".hint p"))[0]
  expect said.starts_with("You've named the Vicar as the runner-up.")
  expect said.ends_with("didn't put the Squire second or the Goat third.")
  expect_note_fits(tab, 740, 360)
  expect is_above_note(tab, css("#voter-0"))
  expect_words_scroll(tab, each(Scrolling.all))
  for (width, height) in [(740, 360), (844, 390), (932, 430), (667, 375), (375, 667)] {
    tab.resize(width, height)
    expect_note_fits(tab, width, height)
  }
}

// These have phones held both ways, and each side of the widths at which the dock changes.
const widths = [320, 375, 568, 671, 672, 740, 959, 960, 1248]
const heights = [320, 430, 667]

test "every kind of note takes a third of any window at most, with its buttons in sight" {
  set_time_limit(240s)
  tab = open_on_phone("/?level=ravenous&village=997785")
  match each("voter", "number", "nudge", "explanation") {
    "voter" => tab.click("Follow Lena's ballot")
    "number" => tab.click(css(".tally-2-second_out button"))
    "nudge" => tab.click("Hint")
    else => explain_after(tab, 16)
  }

  // The dock scrolls away with the board, so this scrolls well past the top of that.
  tab.focus("Follow Lena's ballot")
  for height in heights {
    for width in widths {
      // No phone is small both ways.
      if max(width, height) < 568 { continue }
      tab.resize(width, height)
      expect_note_fits(tab, width, height)
    }
  }
}

test "on a phone on its side, a hint brings what it speaks of into sight, from above or below" {
  set_time_limit(240s)
  (number, followed, spoken_of) =
    each((997_785, 16, css("#voter-0")), (4, 13, css(".name:has(.to-cross)")))
  tab = open_on_phone("/?level=ravenous&village={number}")
  explain_after(tab, followed)
  for (width, height) in [(568, 320), (667, 375), (740, 360), (844, 390), (932, 430)] {
    tab.resize(width, height)
    for start in ["How to play", "Follow Lena's ballot"] {
      tab.focus(start)
      tab.press("h")
      wait(1s)
      expect is_above_note(tab, spoken_of)
    }
  }
}

test "in a larger window too, a hint brings the whole of its row into sight above the note" {
  set_time_limit(120s)
  tab = open_tab("/")
  (width, height) = each((1280, 720), (800, 600))
  tab.resize(width, height)
  for _ in 0..8 { follow_hint(tab) }
  tab.scroll_by(css("html"), 0.0, -5000.0)
  wait(1s)
  expect tab.bounding_box(css("html")).y == 0.0
  explain_hint(tab)
  wait(1s)
  expect tab.texts(css(".hint p"))[0].starts_with("Out of spite, Kit")
  expect is_above_note(tab, css("#voter-11"))
}
