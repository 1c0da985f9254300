import test_tabs { BrowserTab, css, open_tab }
import ./helpers {
  all_notes, ant_in, choose, copy_save_unheard, enter, first_notes, note, notes_in, select,
  selected_id, solve_first_nest, strike,
}

with test_tabs

fn refusal_text(tab: BrowserTab) -> Text { tab.texts(css("[role=status] .refusal")).join("") }

test "Pencil all is one move that's saved, and a second press is none" {
  tab = open_tab("/")
  tab.click("Pencil all")
  expect all_notes(tab) == first_notes and tab.count(css(".chamber .ant")) == 0
  expect refusal_text(tab) == ""
  tab.click("Pencil all")
  expect all_notes(tab) == first_notes
  expect refusal_text(tab) == "Every chamber already has a number or notes."
  tab.click("Undo")
  expect tab.count(css(".note")) == 0 and tab.is_disabled("Undo")
  tab.click("Redo")
  expect all_notes(tab) == first_notes
  tab.reload()
  expect all_notes(tab) == first_notes
}

test "Pencil in shrinks one chamber's notes, and says so when they all fit" {
  tab = open_tab("/")
  tab.press("a")
  select(tab, 3)
  tab.press("p")
  expect all_notes(tab) == ["345", "45", "23456", "16", "45", "1234", "4"]
  tab.press("p")
  expect refusal_text(tab) == "Every note in this chamber still fits."
  tab.click("Undo")
  expect all_notes(tab) == first_notes
}

test "Pencil in keeps a repeat that would be behind a six" {
  (second, notes) = each((6, "1234"), (5, "1"))
  tab = open_tab("/")
  enter(tab, 1, 4)
  enter(tab, 3, second)
  select(tab, 5)
  tab.click("Pencil in")
  expect notes_in(tab, 5) == notes and ant_in(tab, 5) == ""
}

test "Pencil in leaves out what's struck" {
  tab = open_tab("/")
  strike(tab, "9 east", "3 6")
  tab.click("Pencil in")
  expect notes_in(tab, 0) == "45"
  tab.click("Hint")
  expect tab.is_visible("Fill it in")
}

test "Pencil in leaves a number alone, and the notes under it" {
  tab = open_tab("/")
  note(tab, 0, [1, 5])
  enter(tab, 0, 5)
  tab.click("Pencil in")
  expect refusal_text(tab) == "This chamber has a number, so there's nothing to pencil in."
  tab.click("Erase")
  expect notes_in(tab, 0) == "15"
}

test "when nothing fits, Pencil all writes nothing, and selects that chamber" {
  tab = open_tab("/")
  enter(tab, 0, 3)
  expect tab.count(css(".broken")) == 0
  tab.press("a")
  expect tab.count(css(".note")) == 0
  expect selected_id(tab) == "chamber-1" and tab.is_focused(css("#chamber-1"))
  expect refusal_text(tab) == "Nothing fits row 1, chamber 2, so some mark or strike must be wrong."
  tab.click("Undo")
  expect ant_in(tab, 0) == ""
}

test "when none of a chamber's notes fit, Pencil in keeps them" {
  tab = open_tab("/")
  note(tab, 6, [1, 2])
  tab.click("Pencil in")
  expect notes_in(tab, 6) == "12"
  expect refusal_text(tab) == "Nothing fits row 3, chamber 2, so some mark or strike must be wrong."
}

test "a refusal goes once it could be out of date, or a hint is asked for" {
  tab = open_tab("/")
  enter(tab, 0, 5)
  tab.click("Pencil in")
  expect refusal_text(tab) != ""
  match each(0..5) {
    0 => select(tab, 1)
    1 => tab.click("Erase")
    2 => enter(open_tab("/"), 1, 4)
    3 => tab.click("Hint")
    else => choose(tab, "Nest 2, untouched")
  }

  expect refusal_text(tab) == ""
}

test "a refusal takes the place of a hint" {
  tab = open_tab("/")
  for button in ["Pencil all", "Hint"] { tab.click(button) }
  expect tab.is_visible(css(".hint"))
  tab.click("Pencil all")
  expect not tab.is_visible(css(".hint"))
  expect refusal_text(tab) == "Every chamber already has a number or notes."
}

test "a refusal shows with the finish" {
  tab = open_tab("/")
  solve_first_nest(tab)
  tab.click("Pencil all")
  expect tab.is_visible("The larder is full!")
  expect refusal_text(tab) == "Every chamber already has a number or notes."
}

test "a refusal stays through presses that change neither the marks nor the selection" {
  tab = open_tab("/")
  enter(tab, 0, 3)
  tab.click("Pencil in")
  tab.click("Enter 3")
  expect refusal_text(tab) == "This chamber has a number, so there's nothing to pencil in."
  select(tab, 0)
  expect refusal_text(tab) == "This chamber has a number, so there's nothing to pencil in."
}

test "pencilling goes by the newest save, even if this tab wasn't told of it" {
  (tab, other) = (open_tab("/"), open_tab("/", browser: "other"))
  enter(tab, 0, 4)
  select(tab, 1)
  enter(other, 0, 5)
  copy_save_unheard(other, tab)
  tab.click(each("Pencil in", "Pencil all"))
  expect ant_in(tab, 0) == "5" and notes_in(tab, 1) == "4"
}

test "Pencil all begins the last nest in one press" {
  tab = open_tab("/?nest=100")
  tab.click("Pencil all")
  expect tab.count(css(".chamber")) == 52 and tab.count(css(".note")) == 203
  expect [0, 1, 2, 3].map(chamber => notes_in(tab, chamber)) == ["1234", "12345", "134", "1234"]
  expect tab.is_visible("Row 4, chamber 4: notes 2")
}

fn dimmed(tab: BrowserTab) -> Text { tab.texts(css(".numbers .dimmed")).join("") }

test "Show what fits dims numbers, which can still be written" {
  tab = open_tab("/")
  enter(tab, 0, 5)
  expect dimmed(tab) == "" and not tab.is_checked("Show what fits")
  tab.click("Show what fits")
  expect dimmed(tab) == "126"
  select(tab, 1)
  expect dimmed(tab) == "12356" and tab.is_visible("Enter 4")
  tab.click("Enter 1, doesn't fit")
  expect ant_in(tab, 1) == "1"
  tab.reload()
  expect tab.is_checked("Show what fits")
}

test "dimming counts strikes, and disregards the chamber's own notes" {
  tab = open_tab("/")
  strike(tab, "9 east", "3 6")
  note(tab, 0, [1, 4])
  tab.click("Show what fits")
  expect dimmed(tab) == "1236"
  tab.click("Notes")
  tab.click("Note 3, doesn't fit")
  expect notes_in(tab, 0) == "134"
}

test "the switch is no move, and holds for every nest" {
  tab = open_tab("/")
  enter(tab, 0, 5)
  tab.click("Undo")
  other = open_tab("/?nest=100")
  tab.click("Show what fits")
  expect tab.is_disabled("Undo") and tab.is_enabled("Redo") and dimmed(other) == "56"
  other.click("Show what fits")
  expect tab.is_enabled("Redo") and dimmed(tab) == "" and not tab.is_checked("Show what fits")
}

test "the keys still work while the switch has the focus" {
  tab = open_tab("/")
  tab.click("Show what fits")
  for key in ["p", "5", "ctrl+z", "right", "4"] { tab.press(key) }
  expect notes_in(tab, 0) == "35" and ant_in(tab, 1) == "4"
}
