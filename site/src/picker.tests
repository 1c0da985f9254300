import test_tabs { css, open_tab }
import ./helpers {
  ant_in, choose, enter, nest_name, notes_in, open_picker, selected_id, solve_first_nest,
}

with test_tabs

test "each nest keeps its own marks, and the picker shows how far each has got" {
  tab = open_tab("/")
  solve_first_nest(tab)
  choose(tab, "Nest 100, untouched")
  expect nest_name(tab) == "Queendom · 100"
  enter(tab, 40, 3)
  tab.click(css("#clue-20"))
  choose(tab, "Nest 1, solved")
  expect selected_id(tab) == "chamber-0" and ant_in(tab, 0) == "5"
  choose(tab, "Nest 100, started")
  expect tab.texts(css(".chamber .ant")) == ["3"]
  expect tab.count(css(".in_reach")) == 0
  open_picker(tab)
  expect tab.is_visible("1 of 100 solved") and tab.count(css(".comb button")) == 100
}

test "a nest stays solved when it's cleared" {
  tab = open_tab("/")
  solve_first_nest(tab)
  tab.click("Restart")
  tab.click("Clear the nest")
  tab.reload()
  choose(tab, "Nest 1, solved")
  expect tab.count(css(".chamber .ant")) == 0 and not tab.is_visible("The larder is full!")
}

test "a hint doesn't follow the player to another nest" {
  tab = open_tab("/")
  tab.click("Hint")
  expect tab.is_visible(css(".hint"))
  choose(tab, "Nest 2, untouched")
  expect not tab.is_visible(css(".hint"))
}

test "choosing the nest that's open keeps its history" {
  tab = open_tab("/")
  enter(tab, 0, 5)
  choose(tab, "Nest 1, started")
  expect tab.is_enabled("Undo")
}

test "Notes and a shut list follow the player to another nest, but don't outlast a reload" {
  tab = open_tab("/")
  for button in ["Notes", "Combinations"] { tab.click(button) }
  choose(tab, "Nest 2, untouched")
  tab.press("3")
  expect notes_in(tab, 0) == "3" and not tab.is_visible(css(".combination"))
  tab.reload()
  tab.press("4")
  expect ant_in(tab, 0) == "4" and tab.is_visible(css(".combination"))
}
