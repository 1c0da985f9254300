import test_tabs { BoundingBox, BrowserTab, css, open_blank_tab }
import ./helpers { notes_in, select, selection }

with test_tabs

fn open_phone(width: Int, height: Int, nest: Int = 1) -> BrowserTab {
  tab = open_blank_tab()
  tab.add_touch_screen()
  tab.resize(width, height)
  tab.visit("/?nest={nest}")
  tab
}

const to_the_foot = 5000.0

fn scroll(tab: BrowserTab, distance: F64) { tab.scroll_by(css(".page"), 0.0, distance) }

fn nest_and_pad(tab: BrowserTab) -> List<BoundingBox> {
  tab.bounding_boxes(css(".board, .numbers"))
}

test "at the foot of the page, the pad stays put through two notes and a selection" {
  set_time_limit(120s)
  tab = open_phone(360, 640)
  select(tab, 3)
  tab.click("Notes")
  scroll(tab, to_the_foot)
  (places, two) = (nest_and_pad(tab), tab.bounding_box("Note 2"))
  expect tab.bounding_box(css("h1")).y < -100.0
  tab.tap("Note 1")
  expect tab.bounding_box("Note 2") == two
  tab.tap("Note 2")
  expect notes_in(tab, 3) == "12"
  tab.tap(css("#chamber-2"))
  expect selection(tab) == "chamber-2" and nest_and_pad(tab) == places
}
