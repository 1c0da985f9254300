import test_tabs { css, open_tab }
import ./helpers { ant_in, enter }

with test_tabs

test "the nest and the numbers fit on a phone's screen together" {
  set_time_limit(120s)
  tab = open_tab("/?nest={each(1, 100)}")
  tab.resize(360, 640)
  expect not tab.overflows_horizontally(css("html"))
  button = tab.bounding_box("Enter 6")
  expect button.y + button.height <= 640.0
}

test "the keys still work after the focused button is disabled or removed" {
  tab = open_tab("/")
  enter(tab, 6, 1)
  tab.click("Undo")
  tab.press("h")
  tab.click("Fill it in")
  tab.press("2")
  expect ant_in(tab, 6) == "2"
}

test "pressing things at random breaks nothing" {
  set_time_limit(5m)
  open_tab("/?nest={each(1, 30)}").run_random_steps(100)
}
