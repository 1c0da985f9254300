import test_tabs { BrowserTab, css, open_tab }
import ./helpers {
  ant_in, enter, lit, note, notes_in, select, selected_id, solve_first_nest, strike,
}

with test_tabs

fn hint_text(tab: BrowserTab) -> Text { tab.texts(css(".hint p")).join("") }

test "a hint names its clue, and writes nothing until it's taken" {
  tab = open_tab("/")
  enter(tab, 0, 5)
  tab.click("Hint")
  expect hint_text(tab) == "The clue 9 east leaves only 4 for this chamber."
  expect selected_id(tab) == "chamber-1" and ant_in(tab, 1) == ""
  tab.click("Fill it in")
  expect ant_in(tab, 1) == "4" and hint_text(tab) == ""
}

test "Fill it in rubs out its number's notes, in the same move" {
  tab = open_tab("/")
  note(tab, 4, [4, 5])
  note(tab, 5, [1, 4])
  tab.click("Hint")
  tab.click("Fill it in")
  expect ant_in(tab, 6) == "4" and notes_in(tab, 4) == "5" and notes_in(tab, 5) == "1"
  tab.click("Undo")
  expect ant_in(tab, 6) == "" and notes_in(tab, 4) == "45" and notes_in(tab, 5) == "14"
}

test "Fill it in enters a number while Notes is on, and leaves that on" {
  tab = open_tab("/")
  for button in ["Notes", "Hint", "Fill it in"] { tab.click(button) }
  expect ant_in(tab, 6) == "4" and tab.attribute("Notes", "aria-pressed") == "true"
}

test "a hint names each clue that it needs" {
  // The 9 southwest ends in 4, 5 or 6, and the 5 west starts with 1, 2, 3 or 4.
  tab = open_tab("/")
  tab.press("h")
  expect selected_id(tab) == "chamber-6"
  expect hint_text(tab)
    == "Together, the clues 9 southwest and 5 west leave only 4 for this chamber."
}

test "a hint that needs three clues names and lights all three" {
  // In the middle chamber, only the 11 rules out a 1, only the 10 a 2, and only the 7 a 5.
  tab = open_tab("/?nest=6")
  note(tab, 1, [2, 5])
  note(tab, 4, [1, 4])
  note(tab, 6, [1, 4])
  tab.click("Hint")
  expect selected_id(tab) == "chamber-3" and tab.texts(css(".traced .trace")) == ["10", "11", "7"]
  expect tab.texts(css(".clue.traced")) == ["10", "11", "7"]
    and tab.count(css(".beams .traced")) == 3
  expect hint_text(tab)
    == "Together, the clues 10 east, 11 northeast and 7 northwest leave only 4 or 6 for this chamber."
}

test "a hint lights just the tunnels that it names, and each can be put out" {
  // The 9 northeast and the 10 northwest cross the hint's chamber too.
  tab = open_tab("/")
  tab.click("Hint")
  expect tab.texts(css(".clue.traced")) == ["9", "5"] and tab.is_visible(css("#clue-3.traced"))
  expect lit(tab, "in_reach") == [4, 5, 6]
  if each(true, false) { tab.click("Trace 5 west") } else { select(tab, 4) }
  expect lit(tab, "in_reach") == [4, 6]
}

test "a hint names no clue when a single note has settled the chamber" {
  tab = open_tab("/")
  note(tab, 3, [6])
  tab.click("Hint")
  expect hint_text(tab) == "Your notes leave only 6 for this chamber."
  tab.click("Fill it in")
  expect ant_in(tab, 3) == "6"
}

test "when no chamber is certain yet, a hint offers notes" {
  // A 7 in three chambers is 1 then 6, or else 1, 2 and 4 in any order.
  tab = open_tab("/?nest=7")
  tab.click("Hint")
  expect hint_text(tab) == "The clue 7 northeast leaves only 1, 2 or 4 for this chamber."
  tab.click("Pencil them in")
  expect notes_in(tab, 5) == "124"
}

test "a hint points out a wrong number or wrong notes first" {
  tab = open_tab("/")
  enter(tab, 2, 3)
  note(tab, 4, [3, 4])
  tab.click("Hint")
  expect selected_id(tab) == "chamber-2" and hint_text(tab) == "The 3 in this chamber isn't right."
  tab.click("Take it out")
  tab.click("Hint")
  expect selected_id(tab) == "chamber-4" and tab.is_visible("Erase them")
  expect hint_text(tab) == "The notes in this chamber leave out its real number."
  tab.click("Erase them")
  expect notes_in(tab, 4) == ""
}

test "a hint points out a wrong strike once the notes that came of it are gone" {
  tab = open_tab("/")
  struck = css("#clue-row-2 .combination[aria-pressed=true]")
  strike(tab, "9 east", "4 5")
  expect tab.texts(struck) == ["4 5"]
    and tab.texts(css("#clue-row-2 .combination")) == ["3 6", "4 5"]
  expect tab.count(css(".broken")) == 0
  tab.click("Pencil in")
  expect notes_in(tab, 0) == "3"
  tab.click("Hint")
  tab.click("Erase them")
  tab.click("Hint")
  expect hint_text(tab) == "You struck out 4 + 5 from 9 east, but the answer uses it."
  tab.click("Restore it")
  expect tab.count(struck) == 0
  tab.click("Undo")
  expect tab.texts(struck) == ["4 5"]
}

test "a hint about a strike shows its clue, even when the list was shut" {
  tab = open_tab("/")
  strike(tab, "10 southwest", "4 6")
  select(tab, 0)
  tab.click("Combinations")
  tab.click("Hint")
  expect tab.is_visible(css("#clue-1.traced")) and lit(tab, "in_reach") == [1, 3, 5]
  expect tab.texts(css(".traced .combination[aria-pressed=true]")) == ["4 6"]
}

test "other hints disregard strikes" {
  // Without 1 + 6 and 3 + 4, chamber 0 could only be a 5.
  tab = open_tab("/")
  for combination in ["1 6", "3 4"] { strike(tab, "7 southwest", combination) }
  tab.click("Hint")
  expect hint_text(tab)
    == "Together, the clues 9 southwest and 5 west leave only 4 for this chamber."
}

test "a hint goes once its words could mean another chamber" {
  tab = open_tab("/")
  tab.click("Hint")
  match each(0..4) {
    0 => select(tab, 0)
    1 => tab.click("Clue 9 east")
    2 => tab.click("Enter 4")
    else => enter(open_tab("/"), 0, 5)
  }

  expect hint_text(tab) == ""
}

test "a solved nest has no hint" {
  tab = open_tab("/")
  if each(false, true) { strike(tab, "9 east", "4 5") }
  solve_first_nest(tab)
  tab.press("h")
  expect tab.is_disabled("Hint") and hint_text(tab) == ""
}
