import test_tabs { open_tab }
import ./helpers { ant_in, enter }

with test_tabs

test "the keys still work after the focused button is disabled or removed" {
  tab = open_tab("/")
  enter(tab, 6, 1)
  tab.click("Undo")
  tab.press("h")
  tab.click("Fill it in")
  tab.press("2")
  expect ant_in(tab, 6) == "2"
}

test "pressing things at random breaks nothing" {
  set_time_limit(5m)
  open_tab("/?nest={each(1, 30)}").run_random_steps(100)
}
