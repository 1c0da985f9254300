import test_tabs { css, open_tab }
import ./helpers { ant_in }

with test_tabs

test "the help's examples follow the rule, and keys don't reach the nest behind it" {
  tab = open_tab("/")
  tab.click("How to play")
  expect tab.texts(css("dialog .addition")) == ["4 + 1 + 5 + 3 + 2 = 15", "2 + 3 + 6 = 11"]
  expect tab.texts(css("dialog .behind")) == ["2", "5"]
  tab.press("3")
  tab.click("Close")
  expect ant_in(tab, 0) == ""
  tab.press("3")
  expect ant_in(tab, 0) == "3"
}

test "the help explains the pencil work, lists its keys, and warns about Shift" {
  tab = open_tab("/")
  tab.click("How to play")
  expect tab.texts(css("dialog b")) == ["Show what fits", "Pencil in", "Pencil all", "Hint"]
  for label in ["Pencil in", "Pencil all"] { expect tab.has_text(css("dialog .shortcuts"), label) }
  expect tab.has_text(css("dialog"), "not on every keyboard")
}

test "the help says that entering a number rubs out its notes, and when they come back" {
  tab = open_tab("/")
  tab.click("How to play")
  expect tab.has_text(css("dialog"), "Entering a number rubs it out of the notes in its tunnels")
  expect tab.has_text(css("dialog"), "only while its entry is the move that Undo would take back")
}
