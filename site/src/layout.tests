// What each size of screen has room for, and how large things are drawn there.
import test_tabs { BrowserTab, css, open_tab }
import ./catalog { load }
import ./helpers { enter, is_in_view, narrow_phone, open_phone, select, strike }

with test_tabs

test "the nest and the numbers fit on a phone's screen together" {
  set_time_limit(120s)
  tab = open_phone(narrow_phone, nest: each(1, 100), has_touch: false)
  expect not tab.overflows_horizontally(css("html"))
  expect is_in_view(tab, "Enter 6", narrow_phone)
}

test "a phone shows the last nest at full width, the pad, the pencil buttons and any one list" {
  set_time_limit(120s)
  tab = open_phone(narrow_phone, nest: 100, has_touch: each(false, true))
  board = tab.bounding_box(css(".board"))
  expect board.width == 352.0 and board.height == 308.0
  for clue in load(100).nest.clues {
    tab.click(css("#clue-{clue.id}"))
    expect is_in_view(tab, css("#clue-row-{clue.id}"), narrow_phone)
  }

  // This is the tallest that a list gets: two rows, a plug, and the selected chamber behind it.
  enter(tab, 11, 6)
  select(tab, 10)
  tab.click("Clue 16 west")
  expect tab.count(css("#clue-row-8 .combination")) == 3
    and tab.is_visible(css("#clue-row-8 .uncounted"))
  parts = ["h1", ".board", ".numbers", ".actions", ".pencil-tools", "#clue-row-8"]
  for part in parts { expect is_in_view(tab, css(part), narrow_phone) }
  expect tab.bounding_box(css(".board")).y == board.y
}

test "on a phone, a hint about a strike leaves room for a row of its list" {
  set_time_limit(120s)
  tab = open_phone(narrow_phone, nest: 100)
  strike(tab, "9 east", "3 6")
  tab.click("Hint")
  expect is_in_view(tab, "Restore it", narrow_phone)
  expect is_in_view(tab, css(".clue-row.traced .combinations"), narrow_phone)
}

test "on a phone, three notes take up most of their chamber's width, and stay inside it" {
  set_time_limit(120s)
  tab = open_phone(narrow_phone, nest: 100, has_touch: false)
  tab.click("Pencil in")
  rim = tab.bounding_box(css("#chamber-0 .rim"))
  notes = tab.bounding_boxes(css("#chamber-0 .note"))
  (left, right) = (notes[0].x, notes[2].x + notes[2].width)
  expect rim.x <= left and right <= rim.x + rim.width
  expect notes[..3].sum(box => box.width) > 0.8 * rim.width
}

test "notes are no larger than the totals on a wide screen, and stay large on a phone" {
  set_time_limit(120s)
  tab = open_tab("/?nest={each(1, 100)}")
  tab.click("Pencil in")
  for (width, height) in [(1280, 800), (900, 700), (1920, 400)] {
    tab.resize(width, height)
    expect note_to_total_ratio(tab) <= 1.0
  }

  for (width, height) in [(360, 640), (932, 430)] {
    tab.resize(width, height)
    expect note_to_total_ratio(tab) > 1.2
  }
}

fn note_to_total_ratio(tab: BrowserTab) -> F64 {
  tab.bounding_boxes(css(".note"))[0].height / tab.bounding_box(css("#clue-0 text")).height
}
