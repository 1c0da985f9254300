import json
import test_tabs { BrowserTab, css, open_tab }
import ./catalog { load }
import ./drops { Drops }
import ./helpers { enter, note, save_key, select, selected_id }
import ./progress { Progress }
import ./sheet { Mark, Sheet }

with test_tabs

// Clue 1 is the 10 that points southwest, through chambers 1, 3 and 5.
fn listed(tab: BrowserTab) -> List<Text> { tab.texts(css("#clue-row-1 .combination")) }

fn summary(tab: BrowserTab) -> Text { tab.texts(css("#clue-row-1 .summary")).join("") }

test "the list has the clues that cross the selected chamber" {
  tab = open_tab("/")
  expect tab.texts(css(".clue-row .trace")) == ["7", "9", "10"]
  expect tab.texts(css("#clue-row-0 .combination")) == ["1 6", "2 5", "3 4"]
  select(tab, 5)
  expect tab.texts(css(".clue-row .trace")) == ["10", "5"]
}

test "pressing a clue opens its list, even when the list was shut" {
  tab = open_tab("/")
  tab.click("Combinations")
  expect tab.count(css(".clue-row")) == 0
  tab.click("Clue 10 southwest")
  expect selected_id(tab) == "chamber-1"
  expect listed(tab) == ["1 3 6", "1 4 5", "2 3 5", "4 6"]
  expect summary(tab) == "3 chambers long."
}

test "a number drops only the combinations that it rules out, and erasing brings them back" {
  tab = open_tab("/")
  enter(tab, 5, 2)
  expect listed(tab) == ["2 3 5", "4 6"]
  enter(tab, 1, 3)
  expect listed(tab) == ["2 3 5"] and summary(tab) == "3 so far, 7 to go."
  tab.click("Erase")
  expect listed(tab) == ["2 3 5", "4 6"]
}

test "notes narrow the list too, but never break a clue" {
  tab = open_tab("/")
  note(tab, 3, [1, 6])
  expect listed(tab) == ["1 3 6", "1 4 5", "4 6"]
  note(tab, 1, [2])
  expect listed(tab).is_empty() and summary(tab) == "Your notes leave no combination."
  expect tab.is_visible("Clue 10 southwest")
}

test "marks in other tunnels drop nothing" {
  tab = open_tab("/")
  enter(tab, 0, 5)
  enter(tab, 6, 4)
  select(tab, 1)
  expect listed(tab) == ["1 3 6", "1 4 5", "2 3 5", "4 6"]
}

test "a clue says how it stands" {
  (first, second, sentence) = each(
    (4, 6, "Met. The 6 plugs the rest."),
    (3, 6, "The ants add up to 9, not 10."),
    (3, 3, "The 3 is counted twice."),
    (1, 2, "No combination fits these ants."),
  )
  tab = open_tab("/")
  enter(tab, 1, first)
  enter(tab, 3, second)
  expect summary(tab) == sentence
}

test "a clue that's met by its whole tunnel doesn't speak of a plug" {
  tab = open_tab("/")
  for (chamber, drops) in [(1, 2), (3, 3), (5, 5)] { enter(tab, chamber, drops) }
  expect summary(tab) == "Met."
}

test "a clue whose first chamber is empty speaks of a six that plugs anything" {
  tab = open_tab("/")
  enter(tab, 5, 6)
  expect summary(tab) == "3 chambers long."
  enter(tab, 3, 6)
  expect summary(tab) == "3 chambers long. A 6 plugs the 2nd."
}

test "the plug can be anywhere in the longest tunnel" {
  (depth, place) = each((2, "3rd"), (3, "4th"), (7, "8th"))
  numbers: List<Drops?> = List.filled_by(9, i => if i == depth { 6 } else { none })
  expect wording.clue_summary(12, numbers) == "9 chambers long. A 6 plugs the {place}."
}

test "a combination is struck out for one clue only, and can be brought back" {
  tab = open_tab("/")
  select(tab, 3)
  struck = css(".combination[aria-pressed=true]")
  tab.click(css("#clue-row-1 .combination", text: "1 4 5"))
  expect tab.texts(struck) == ["1 4 5"] and listed(tab).size == 4
  tab.click(struck)
  expect tab.count(struck) == 0
}

test "a traced tunnel is lit as far as its six, until the selection leaves it" {
  tab = open_tab("/")
  tab.click("Clue 10 southwest")
  expect tab.count(css(".in_reach")) == 3
  for (chamber, drops) in [(1, 4), (3, 6), (5, 1)] { enter(tab, chamber, drops) }
  expect tab.texts(css(".in_reach")) == ["4", "6"] and tab.texts(css(".plugged")) == ["1"]
  expect tab.attribute(css(".beams .traced line"), "y2") == "0"
  select(tab, 0)
  expect tab.count(css(".in_reach")) == 0
}

test "a clue says so when the selected chamber is behind its six" {
  tab = open_tab("/")
  enter(tab, 3, 6)
  expect tab.count(css(".uncounted")) == 0
  select(tab, 5)
  expect tab.count(css(".uncounted")) == 1 and tab.is_visible(css("#clue-row-1 .uncounted"))
}

// Mostly right numbers, with some notes, some gaps and a few mistakes.
fn half_done(answer: [Drops]) -> Sheet {
  marks = List.filled_by(answer.size, chamber => match chamber % 11 {
    0 => Mark { number: answer[chamber] % 6 + 1 }
    3 | 7 => Mark { notes: DropSet.of([1, 4, answer[chamber]]) }
    4 | 8 | 9 => Mark {}
    else => Mark { number: answer[chamber] }
  })

  Sheet { marks }
}

// The proofs stop at the views, so this compares what's drawn with what the proved functions say.
fn read_back(tab: BrowserTab, clue: Clue, sheet: Sheet) {
  numbers = clue.along(sheet.numbers())
  verdict = judge(clue.total, numbers)
  for part in ["#clue-{clue.id}", "#clue-row-{clue.id}"] {
    expect tab.texts(css("{part} .signpost")) == ["{clue.total}"]
    expect tab.attribute(css("{part} .signpost path"), "transform")
      == "rotate({clue.mouth.direction.degrees})"
    expect tab.is_visible(css("{part} .met")) == (verdict == :met)
    expect tab.is_visible(css("{part} .broken")) == (verdict is :broken(_))
  }

  possible = sheet.combinations_for(clue).map(set => set.list().map(drops => "{drops}").join(" "))
  expect tab.texts(css("#clue-row-{clue.id} .combination")) == possible.sorted()

  expect tab.count(css(".in_reach")) == furthest_reach(numbers)
  for depth, chamber in clue.chambers {
    lighting = if depth < furthest_reach(numbers) { "in_reach" } else { "plugged" }
    expect tab.is_visible(css("#chamber-{chamber}.{lighting}"))
  }
}

test "in a large nest, every clue shows its whole list, its verdict and its reach" {
  set_time_limit(120s)
  puzzle = load(67)
  expect puzzle.nest.clues.any(clue => clue.chambers.size == 9)
  sheet = if each(true, false) { Sheet.blank(puzzle.answer.size) } else { half_done(puzzle.answer) }
  var saved = Progress {}
  saved.keep(67, puzzle.nest, sheet)

  tab = open_tab("/?nest=67")
  tab.store(:local, save_key, json.encode(saved))
  for clue in puzzle.nest.clues {
    tab.click(css("#clue-{clue.id}"))
    read_back(tab, clue, sheet)
  }
}
