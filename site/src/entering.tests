import test_tabs { css, open_tab }
import ./catalog { load, nest_count }
import ./helpers {
  all_notes, ant_in, copy_save_unheard, enter, first_notes, note, notes_in, notes_with_a_5, select,
  strike,
}
import ./pencil { pencil_all }

test "entering a number and rubbing it out are one move, which is saved" with test_tabs {
  tab = open_tab("/")
  tab.click("Pencil all")
  if each(true, false) { tab.click("Enter 5") } else { tab.press("5") }
  expect all_notes(tab) == notes_with_a_5 and tab.texts(css(".chamber .ant")) == ["5"]
  tab.click("Undo")
  expect all_notes(tab) == first_notes and ant_in(tab, 0) == ""
  tab.click("Redo")
  expect all_notes(tab) == notes_with_a_5
  tab.reload()
  expect all_notes(tab) == notes_with_a_5 and ant_in(tab, 0) == "5"
  tab.click("Erase")
  expect notes_in(tab, 0) == "345" and all_notes(tab)[1..] == notes_with_a_5[1..]
}

test "a line with no clue keeps its notes" with test_tabs {
  tab = open_tab("/")
  tab.click("Pencil all")
  enter(tab, 4, 5)
  expect all_notes(tab) == ["345", "45", "23456", "123456", "", "1234", "4"]
}

test "a number that replaces another is rubbed out too" with test_tabs {
  tab = open_tab("/")
  note(tab, 0, [4, 5])
  enter(tab, 1, 3)
  expect notes_in(tab, 0) == "45"
  tab.press("4")
  expect all_notes(tab) == ["5", "", "", "", "", "", ""]
  expect tab.texts(css(".chamber .ant")) == ["4"]
  tab.click("Undo")
  expect ant_in(tab, 1) == "3" and notes_in(tab, 0) == "45"
}

test "a wrong number is rubbed out, and replacing it after a reload brings no note back"
    with test_tabs {
  tab = open_tab("/")
  note(tab, 0, [3, 4, 5])
  enter(tab, 1, 5)
  tab.reload()
  enter(tab, 1, 4)
  expect notes_in(tab, 0) == "3"
}

test "a chamber's only note stays" with test_tabs {
  tab = open_tab("/")
  note(tab, 1, [5])
  note(tab, 2, [2, 5])
  enter(tab, 0, 5)
  expect notes_in(tab, 1) == "5" and notes_in(tab, 2) == "2"
}

test "notes under a number stay" with test_tabs {
  tab = open_tab("/")
  note(tab, 1, [4, 5])
  enter(tab, 1, 4)
  enter(tab, 0, 5)
  select(tab, 1)
  tab.click("Erase")
  expect notes_in(tab, 1) == "45"
}

test "pressing a chamber's own number again rubs nothing out, and nor does a reload"
    with test_tabs {
  tab = open_tab("/")
  enter(tab, 0, 5)
  note(tab, 1, [4, 5])
  enter(tab, 0, 5)
  expect notes_in(tab, 1) == "45"
  tab.click("Undo")
  expect notes_in(tab, 1) == "4" and ant_in(tab, 0) == "5"
  tab.click("Redo")
  tab.reload()
  expect notes_in(tab, 1) == "45"
}

test "in the last nest, a 3 is rubbed out of five chambers" with test_tabs {
  tab = open_tab("/?nest=100")
  tab.click("Pencil all")
  tab.click("Row 7, chamber 5: notes 1 2 3 4 5")
  tab.click("Enter 3")
  expect tab.is_visible("Row 6, chamber 5: notes 1 2 4 5 6")
  expect tab.is_visible("Row 8, chamber 4: notes 1 2 4 5")
  expect tab.is_visible("Row 8, chamber 5: notes 1 2 4 5")
  expect tab.is_visible("Row 9, chamber 2: notes 4 5")
  expect tab.is_visible("Row 9, chamber 4: notes 1 2 4 5")
  expect tab.count(css(".note")) == 193
}

// Chambers 2, 3 and 4 of nest 6 are the tunnel of 10 east, and hold 4, 6 and 4.
test "a note stays if a six could come between, whether or not she's entered" with test_tabs {
  (entered, other, notes) = each((2, 4, "124"), (4, 2, "12345"))
  tab = open_tab("/?nest=6")
  tab.click("Pencil all")
  if each(false, true) { enter(tab, 3, 6) }
  enter(tab, entered, 4)
  expect notes_in(tab, other) == notes
}

// Chambers 1, 3 and 5 are the tunnel of 10 southwest. The 4 that stays isn't the answer.
test "a repeat is rubbed out once the marks or strikes rule it out" with test_tabs {
  (step, notes) = each((0, "14"), (1, "1"), (2, "1"), (3, "1"), (4, "1"))
  tab = open_tab("/")
  note(tab, 5, [1, 4])
  match step {
    0 => note(tab, 3, [5, 6])
    1 => note(tab, 3, [1, 5])
    2 => enter(tab, 3, 5)
    3 => strike(tab, "10 southwest", "4 6")
    else => note(tab, 6, [4])
  }

  enter(tab, 1, 4)
  expect notes_in(tab, 5) == notes
}

test "rubbing out goes by the newest save, even if this tab wasn't told of it" with test_tabs {
  (tab, other) = (open_tab("/"), open_tab("/", browser: "other"))
  note(other, 1, [4, 5])
  copy_save_unheard(other, tab)
  enter(tab, 0, 5)
  expect notes_in(tab, 1) == "4"
}

test "in every nest, entering the answer never rubs out a true note" {
  set_time_limit(120s)
  puzzle = load(each(1..=nest_count))
  var sheet = Sheet.blank(puzzle.answer.size)
  expect pencil_all(puzzle.nest, edit sheet) is none
  for chamber, drops in puzzle.answer {
    expect sheet.marks[chamber].notes.has(drops)
    enter_number(puzzle.nest, edit sheet, chamber, drops)
  }

  expect sheet.solves(puzzle.nest)
}
