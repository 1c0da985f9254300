import random
import ./catalog { Puzzle, load }
import ./plain_fitting { plainly_fitting }
import ./sheet { Mark }

test "a chamber behind a six is free of that clue, unless the clue is broken" {
  (second, fitting) = each((6, "1234"), (5, "1"), (4, ""))
  var sheet = Sheet.blank(7)
  sheet.marks[1].number = 4
  sheet.marks[3].number = second
  expect what_fits(load(1).nest, sheet, 5).list().map(drops => "{drops}").join("") == fitting
}

test "a strike counts only for its own clue" {
  // Clue 2 is the 9 east, which crosses chamber 0. Clue 3 is another 9, which doesn't.
  nest = load(1).nest
  var sheet = Sheet.blank(7)
  sheet.toggle_strike(Strike { clue: 3, set: DropSet.of([3, 6]) })
  expect what_fits(nest, sheet, 0).list() == [3, 4, 5]
  sheet.toggle_strike(Strike { clue: 2, set: DropSet.of([3, 6]) })
  expect what_fits(nest, sheet, 0).list() == [4, 5]
}

// Most of the marks are right, since nothing fits among marks that are all drawn at random.
fn scribbled(puzzle: Puzzle, seed: Int) -> Sheet {
  var rng = random.new(seed), sheet = Sheet.blank(puzzle.answer.size)
  for clue in puzzle.nest.clues {
    for set in sheet.combinations_for(clue) {
      if rng.below(8) == 0 { sheet.toggle_strike(Strike { clue: clue.id, set }) }
    }
  }

  for chamber, right in puzzle.answer {
    guess: Drops = 1 + rng.below(6)
    sheet.marks[chamber] = match rng.below(20) {
      0 => Mark { number: guess }
      1 => Mark { notes: DropSet.only(guess) }
      2..=6 => Mark { number: right, notes: DropSet.only(guess) }
      7..=11 => Mark { notes: DropSet.of([right, guess]) }
      else => Mark {}
    }
  }

  sheet
}

test "what fits is exactly what trying every filling finds" {
  set_time_limit(120s)
  nest_number = each(1..=30)
  puzzle = load(nest_number)
  (nest, sheet) = (puzzle.nest, scribbled(puzzle, nest_number))
  for chamber in 0..sheet.marks.size {
    expect what_fits(nest, sheet, chamber).list() == plainly_fitting(nest, sheet, chamber)

    var erased = copy sheet
    erased.marks[chamber] = Mark {}
    expect what_would_fit(nest, sheet, chamber).list() == plainly_fitting(nest, erased, chamber)
  }
}
