import test_tabs { open_tab }
import ./helpers { ant_in, enter, note, notes_in }

with test_tabs

test "notes toggle, hide under a number, and come back when it's erased" {
  tab = open_tab("/")
  note(tab, 2, [5, 1, 3, 5])
  expect notes_in(tab, 2) == "13" and ant_in(tab, 2) == ""
  enter(tab, 2, 3)
  expect notes_in(tab, 2) == "" and ant_in(tab, 2) == "3"
  tab.click("Erase")
  expect notes_in(tab, 2) == "13"
  tab.click("Erase")
  expect notes_in(tab, 2) == ""
}

test "undo and redo skip presses that changed nothing" {
  tab = open_tab("/")
  tab.click("Erase")
  expect tab.is_disabled("Undo")
  for drops in [2, 4, 4] { enter(tab, 0, drops) }
  tab.click("Undo")
  expect ant_in(tab, 0) == "2"
  tab.click("Redo")
  expect ant_in(tab, 0) == "4" and tab.is_disabled("Redo")
}

test "restarting asks first, and can be undone" {
  tab = open_tab("/")
  enter(tab, 0, 5)
  tab.click("Restart")
  tab.press("3")
  tab.press("escape")
  expect ant_in(tab, 0) == "5"
  tab.click("Restart")
  tab.click("Clear the nest")
  expect ant_in(tab, 0) == ""
  tab.click("Undo")
  expect ant_in(tab, 0) == "5"
}
