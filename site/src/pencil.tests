import ./catalog { load, nest_count }
import ./drops { DropSet }
import ./sheet { Strike }
import ./tunnel { counted }

test "Pencil all leaves notes alone, even wrong ones, and those under a number" {
  var sheet = Sheet.blank(7)
  sheet.marks[0] = Mark { number: 5, notes: DropSet.of([1, 2]) }
  sheet.marks[6] = Mark { notes: DropSet.of([1, 4]) }
  expect pencil_all(load(1).nest, edit sheet) is none
  expect sheet.marks[0] == Mark { number: 5, notes: DropSet.of([1, 2]) }
  expect sheet.marks[6].notes.list() == [1, 4] and sheet.marks[1].notes.list() == [4]
}

test "Pencil all isn't stopped by a chamber that it wouldn't write in" {
  // Nothing fits chamber 2, and its one clue crosses no blank chamber.
  var sheet = Sheet.blank(7)
  sheet.marks[0].number = 5
  sheet.marks[2].notes = DropSet.only(1)
  expect pencil_in(load(1).nest, edit sheet, 2) == :nothing_fits(2)
  expect pencil_all(load(1).nest, edit sheet) is none
}

test "Pencil all writes nothing if a later chamber is stuck, and names the first that is" {
  // A 1 in chamber 6 leaves nothing for chambers 4 and 5.
  var sheet = Sheet.blank(7)
  sheet.marks[6].number = 1
  before = copy sheet
  expect pencil_all(load(1).nest, edit sheet) == :nothing_fits(4) and sheet == before
}

test "in every nest, pencilling keeps the answer when each false combination is struck out" {
  set_time_limit(120s)
  puzzle = load(each(1..=nest_count))
  var sheet = Sheet.blank(puzzle.answer.size)
  for clue in puzzle.nest.clues {
    used = DropSet.of(counted(clue.along(puzzle.answer)))
    for set in sheet.combinations_for(clue) {
      if set != used { sheet.toggle_strike(Strike { clue: clue.id, set }) }
    }
  }

  expect pencil_all(puzzle.nest, edit sheet) is none
  expect pencil_all(puzzle.nest, edit sheet) == :none_blank
  for chamber, drops in puzzle.answer {
    expect pencil_in(puzzle.nest, edit sheet, chamber) is none | some(:all_notes_fit)
    expect sheet.marks[chamber].notes.has(drops) and sheet.marks[chamber].number is none
  }
}
