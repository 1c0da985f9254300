import ./catalog { load, nest_count }
import ./sheet { Mark }

// With nothing to undo, no note comes back. correcting.tests has the hints that correct a number.
fn follow_with_no_history(hint: Hint, puzzle: Puzzle, edit sheet: Sheet) {
  hint.follow(puzzle.nest, none, edit sheet)
}

fn follow_to_the_end(puzzle: Puzzle, take sheet: Sheet) {
  // A chamber takes at most two hints to clear, and five to narrow down.
  for _ in 0..7 * sheet.marks.size {
    hint = find_hint(puzzle, sheet) else break
    follow_with_no_history(hint, puzzle, edit sheet)
    if hint.advice is :deduce(step) { expect step.left.has(puzzle.answer[hint.chamber]) }
  }

  expect sheet.solves(puzzle.nest) and find_hint(puzzle, sheet) is none
}

test "hints alone solve every nest, and never rule out its answer" {
  set_time_limit(120s)
  puzzle = load(each(1..=nest_count))
  follow_to_the_end(puzzle, Sheet.blank(puzzle.answer.size))
}

test "hints lead out of any muddle" (marks: [Mark; 7]) {
  follow_to_the_end(load(3), Sheet { marks })
}

test "when everything is struck out, hints restore one combination for each clue" {
  puzzle = load(each(3, 17))
  var sheet = Sheet.blank(puzzle.answer.size)
  for clue in puzzle.nest.clues {
    for set in sheet.combinations_for(clue) { sheet.toggle_strike(Strike { clue: clue.id, set }) }
  }

  for clue in puzzle.nest.clues {
    hint = find_hint(puzzle, sheet) else panic("a strike is still wrong")
    expect hint.advice is :wrong_strike(strike) and strike.clue == clue.id
    follow_with_no_history(hint, puzzle, edit sheet)
  }

  expect find_hint(puzzle, sheet) == find_hint(puzzle, Sheet.blank(puzzle.answer.size))
}

test "a hint names enough clues to leave what it says, and none that it could do without" {
  puzzle = load(each(6, 17, 26))
  var sheet = Sheet.blank(puzzle.answer.size), most_named = 0
  for _ in 0..5 * sheet.marks.size {
    hint = find_hint(puzzle, sheet) else break
    :deduce(step) = hint.advice else panic("no mistake was made")
    expect left_by(step.reasons, hint.chamber, sheet.options()) == step.left
    for spare in step.reasons {
      others = step.reasons.filter(clue => clue != spare)
      expect left_by(others, hint.chamber, sheet.options()) != step.left
    }

    most_named = max(most_named, step.reasons.size)
    follow_with_no_history(hint, puzzle, edit sheet)
  }

  expect most_named >= 3
}
