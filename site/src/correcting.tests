import test_tabs { css, open_tab }
import ./helpers { all_notes, ant_in, enter, first_notes, note, select }

const notes_with_a_5: List<Text> = ["", "4", "2346", "12346", "45", "1234", "4"]

test "each number typed over a slip brings back its notes, and is one move" with test_tabs {
  tab = open_tab("/")
  for key in ["a", "4", "3", "5"] { tab.press(key) }
  expect ant_in(tab, 0) == "5" and all_notes(tab) == notes_with_a_5
  tab.click("Undo")
  expect ant_in(tab, 0) == "3" and all_notes(tab) == ["", "45", "2456", "12456", "45", "1234", "4"]
  tab.click("Undo")
  expect ant_in(tab, 0) == "4" and all_notes(tab) == ["", "5", "2356", "12356", "45", "1234", "4"]
}

test "taking a slip out brings back its notes" with test_tabs {
  tab = open_tab("/")
  tab.click("Pencil all")
  enter(tab, 0, 4)
  if each(false, true) {
    for chamber in [3, 0] { select(tab, chamber) }
  }

  match each(0..3) {
    0 => tab.click("Erase")
    1 => note(tab, 0, [4])
    else => for button in ["Hint", "Take it out"] { tab.click(button) }
  }

  expect tab.count(css(".chamber .ant")) == 0 and all_notes(tab) == first_notes
}

test "no note comes back after a later move, unless that's undone" with test_tabs {
  is_undone = each(false, true)
  tab = open_tab("/")
  tab.click("Pencil all")
  enter(tab, 0, 4)
  enter(tab, 5, 1)
  if is_undone { tab.click("Undo") }
  enter(tab, 0, 5)
  expect all_notes(tab)
    == if is_undone { notes_with_a_5 } else { ["", "5", "236", "236", "45", "", "4"] }
}
