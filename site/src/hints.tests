import ./catalog { load, nest_count }
import ./sheet { Mark }

fn follow_to_the_end(puzzle: Puzzle, take sheet: Sheet) {
  // A chamber takes at most two hints to clear, and five to narrow down.
  for _ in 0..7 * sheet.marks.size {
    hint = find_hint(puzzle, sheet) else break
    hint.follow(edit sheet)
    if hint.advice is :deduce(step) { expect step.left.has(puzzle.answer[hint.chamber]) }
  }

  expect sheet.solves(puzzle.nest) and find_hint(puzzle, sheet) is none
}

test "hints alone solve every nest, and never rule out its answer" {
  set_time_limit(120s)
  puzzle = load(each(1..=nest_count))
  follow_to_the_end(puzzle, Sheet.blank(puzzle.answer.size))
}

test "hints lead out of any muddle" (marks: [Mark; 7]) {
  follow_to_the_end(load(3), Sheet { marks })
}
