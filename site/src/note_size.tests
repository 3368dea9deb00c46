// However a phone is held, a note leaves room for the grid.
import test_tabs { BoundingBox, BrowserTab, becomes_true, css, wait }
import ./playing { explain_after, open_on_phone, shows_last_words }

with test_tabs

fn is_within(inner: BoundingBox, outer: BoundingBox) -> Bool {
  outer.x <= inner.x
    and inner.x + inner.width <= outer.x + outer.width
    and outer.y <= inner.y
    and inner.y + inner.height <= outer.y + outer.height
}

fn expect_note_fits(tab: BrowserTab, width: Int, height: Int) {
  (note, words) = (tab.bounding_box(css(".note")), tab.bounding_box(css(".note p")))
  expect note.height <= F64(height / 3)
  expect is_within(note, BoundingBox { x: 0.0, y: 0.0, width: F64(width), height: F64(height) })
  expect is_within(words, note) and not tab.overflows_horizontally(css(".dock, .note p"))
  for button in tab.bounding_boxes(css(".note button")) {
    expect is_within(button, note) and not button.overlaps(words)
  }
}

fn is_above_note(tab: BrowserTab, target: Str) -> Bool {
  box = tab.bounding_box(target)
  0.0 <= box.y and box.y + box.height <= tab.bounding_box(css(".note")).y
}

// This is the longest hint that's known.
test "on a phone on its side, a long hint takes a third of the height, and its words scroll" {
  set_time_limit(240s)
  tab = open_on_phone("/?level=ravenous&village=997785", width: 740, height: 360)
  explain_after(tab, 16)
  wait(1s)
  said = tab.texts(css(".hint p"))[0]
  expect said.starts_with("You've named the Vicar as the runner-up.")
  expect said.ends_with("didn't put the Squire second or the Goat third.")
  expect_note_fits(tab, 740, 360)
  expect is_above_note(tab, css("#voter-0")) and not shows_last_words(tab)
  if each(false, true) {
    tab.finger_down(css(".hint p"), 100.0, 95.0)
    tab.finger_move(css(".hint p"), 100.0, -100.0)
    tab.finger_up()
  } else {
    tab.press_in("Mark it for me", "shift+tab")
    expect tab.is_focused(css(".hint p"))
    tab.press("end")
  }

  expect becomes_true(5s, () => shows_last_words(tab))
  for (width, height) in [(740, 360), (844, 390), (932, 430), (667, 375), (375, 667)] {
    tab.resize(width, height)
    expect_note_fits(tab, width, height)
  }
}

// These have phones held both ways, and each side of the widths at which the dock changes.
const widths = [320, 375, 568, 671, 672, 740, 959, 960, 1248]
const heights = [320, 430, 667]

test "every kind of note takes a third of any window at most, with its buttons in sight" {
  set_time_limit(240s)
  tab = open_on_phone("/?level=ravenous&village=997785")
  match each("voter", "number", "nudge", "explanation") {
    "voter" => tab.click("Follow Lena's ballot")
    "number" => tab.click(css(".tally-2-second_out button"))
    "nudge" => tab.click("Hint")
    else => explain_after(tab, 16)
  }

  // The dock scrolls away with the board, so this scrolls well past the top of that.
  tab.focus("Follow Lena's ballot")
  for height in heights {
    for width in widths {
      // No phone is small both ways.
      if max(width, height) < 568 { continue }
      tab.resize(width, height)
      expect_note_fits(tab, width, height)
    }
  }
}

test "on a phone on its side, a hint brings what it speaks of into sight, from above or below" {
  set_time_limit(240s)
  (number, followed, spoken_of) =
    each((997_785, 16, css("#voter-0")), (4, 13, css(".name:has(.to-cross)")))
  tab = open_on_phone("/?level=ravenous&village={number}")
  explain_after(tab, followed)
  for (width, height) in [(568, 320), (667, 375), (740, 360), (844, 390), (932, 430)] {
    tab.resize(width, height)
    for start in ["How to play", "Follow Lena's ballot"] {
      tab.focus(start)
      tab.press("h")
      wait(1s)
      expect is_above_note(tab, spoken_of)
    }
  }
}
