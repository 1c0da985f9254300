import test_tabs { css, open_tab }
import ./helpers { ant_in, enter, lit, notes_in, select, selected_id }

with test_tabs

test "the README's first moves go as it says" {
  tab = open_tab("/?nest=1")
  tab.click("Hint")
  expect selected_id(tab) == "chamber-6"
  expect tab.is_visible("Together, the clues 9 southwest and 5 west leave only 4 for this chamber.")
  tab.press("4")
  expect ant_in(tab, 6) == "4"

  tab.click("Clue 5 west")
  expect lit(tab, "in_reach") == [5, 6] and tab.texts(css(".traced .combination")) == ["1 4"]
  select(tab, 5)
  tab.press("1")
  expect tab.is_visible("Clue 5 west, met")

  tab.click("Pencil all")
  expect notes_in(tab, 4) == "5"
  select(tab, 4)
  tab.press("5")

  select(tab, 3)
  tab.press("6")
  expect tab.is_visible("Clue 10 northwest, met") and ant_in(tab, 0) == ""
}

test "the keys still work after the focused button is disabled or removed" {
  tab = open_tab("/")
  enter(tab, 6, 1)
  tab.click("Undo")
  tab.press("h")
  tab.click("Fill it in")
  tab.press("2")
  expect ant_in(tab, 6) == "2"
}

test "pressing things at random breaks nothing" {
  set_time_limit(5m)
  open_tab("/?nest={each(1, 30)}").run_random_steps(100)
}
