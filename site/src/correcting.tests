import random
import test_tabs { css, open_tab }
import ./catalog { load }
import ./helpers {
  all_notes, ant_in, choose, copy_save_unheard, enter, first_notes, note, notes_in, notes_with_a_5,
  save_key, select,
}

test "each number typed over a slip brings back its notes, and is one move" with test_tabs {
  tab = open_tab("/")
  for key in ["a", "4", "3", "5"] { tab.press(key) }
  expect ant_in(tab, 0) == "5" and all_notes(tab) == notes_with_a_5
  tab.click("Undo")
  expect ant_in(tab, 0) == "3" and all_notes(tab) == ["", "45", "2456", "12456", "45", "1234", "4"]
  tab.click("Undo")
  expect ant_in(tab, 0) == "4" and all_notes(tab) == ["", "5", "2356", "12356", "45", "1234", "4"]
}

test "taking a slip out brings back its notes" with test_tabs {
  tab = open_tab("/")
  tab.click("Pencil all")
  enter(tab, 0, 4)
  if each(false, true) {
    for chamber in [3, 0] { select(tab, chamber) }
  }

  match each(0..3) {
    0 => tab.click("Erase")
    1 => note(tab, 0, [4])
    else => for button in ["Hint", "Take it out"] { tab.click(button) }
  }

  expect tab.count(css(".chamber .ant")) == 0 and all_notes(tab) == first_notes
}

test "no note comes back after a later move, unless that's undone" with test_tabs {
  is_undone = each(false, true)
  tab = open_tab("/")
  tab.click("Pencil all")
  enter(tab, 0, 4)
  enter(tab, 5, 1)
  if is_undone { tab.click("Undo") }
  enter(tab, 0, 5)
  expect all_notes(tab)
    == if is_undone { notes_with_a_5 } else { ["", "5", "236", "236", "45", "", "4"] }
}

test "a player who corrects each slip at once has the same marks as one who makes none"
    with test_tabs {
  set_time_limit(120s)
  nest_number = each(1, 6, 8)
  var rng = random.new(nest_number)
  (careful, hasty) =
    (open_tab("/?nest={nest_number}"), open_tab("/?nest={nest_number}", browser: "other"))
  for tab in [careful, hasty] { tab.press("a") }
  for chamber, answer in load(nest_number).answer {
    for tab in [careful, hasty] { select(tab, chamber) }
    for _ in 0..=rng.below(3) { hasty.press("{1 + rng.below(6)}") }
    match rng.below(3) {
      0 => hasty.press("backspace")
      1 => hasty.press("shift+{notes_in(careful, chamber).first_bytes(1)}")
      else => for tab in [careful, hasty] { tab.press("{answer}") }
    }

    expect hasty.stored(:local, save_key) == careful.stored(:local, save_key)
  }
}

test "a slip can be corrected after anything that leaves its entry as the last move"
    with test_tabs {
  tab = open_tab("/")
  for key in ["a", "4"] { tab.press(key) }
  match each(0..5) {
    0 => tab.press("4")
    1 => tab.press("p")
    2 => for key in ["ctrl+z", "ctrl+shift+z"] { tab.press(key) }
    3 => for key in ["backspace", "ctrl+z"] { tab.press(key) }
    else => enter(open_tab("/?nest=2"), 0, 1)
  }

  expect notes_in(tab, 1) == "5"
  tab.press("5")
  expect all_notes(tab) == notes_with_a_5
}

test "a press that's no move leaves Redo as it was" with test_tabs {
  tab = open_tab("/")
  for key in ["a", "4", "5", "ctrl+z", "4", "ctrl+shift+z"] { tab.press(key) }
  expect all_notes(tab) == notes_with_a_5
}

test "the number that Fill it in wrote can be taken out with its notes" with test_tabs {
  tab = open_tab("/")
  for button in ["Pencil all", "Hint", "Fill it in"] { tab.click(button) }
  expect tab.count(css(".note")) < first_notes.sum(notes => notes.size) - 2
  tab.click("Erase")
  expect all_notes(tab) == first_notes
}

test "Take it out brings no note back for an earlier number" with test_tabs {
  tab = open_tab("/")
  for key in ["a", "4"] { tab.press(key) }
  enter(tab, 5, 1)
  for button in ["Hint", "Take it out"] { tab.click(button) }
  expect all_notes(tab) == ["345", "5", "2356", "2356", "45", "", "4"]
}

test "no note comes back after another tab's move, even if this one wasn't told" with test_tabs {
  (tab, other) = (open_tab("/"), open_tab("/", browser: "other"))
  for key in ["a", "4"] {
    for either in [tab, other] { either.press(key) }
  }

  enter(other, 5, 1)
  copy_save_unheard(other, tab)
  tab.click("Erase")
  expect all_notes(tab) == ["345", "5", "2356", "2356", "45", "", "4"]
}

test "no note comes back after a change of nest" with test_tabs {
  tab = open_tab("/")
  tab.click("Pencil all")
  enter(tab, 0, 4)
  for cell in ["Nest 2, untouched", "Nest 1, started"] { choose(tab, cell) }
  tab.press("5")
  expect ant_in(tab, 0) == "5" and all_notes(tab) == ["", "5", "236", "1236", "45", "1234", "4"]
}

test "a slip can still be corrected after Show what fits and Hint" with test_tabs {
  tab = open_tab("/")
  tab.click("Pencil all")
  enter(tab, 0, 4)
  for control in ["Show what fits", "Hint"] { tab.click(control) }
  expect tab.is_visible(css(".hint"))
  tab.click("Erase")
  expect not tab.is_visible(css(".hint")) and all_notes(tab) == first_notes
}
