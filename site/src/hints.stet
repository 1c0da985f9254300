// Finds the next thing that a player could work out from their own marks.
import ./catalog { Puzzle }
import ./combinations { is_made_of, leaves_a_choice, obeys }
import ./correcting { could_precede, is_taken_out, with_notes_back }
import ./drops { DropSet, Drops }
import ./entering { is_entry }
import ./fitting { strikes_are_right }
import ./marking { change_mark }
import ./nest { Clue, Nest }
import ./sheet { Sheet, Strike }
import ./solver { could_hold, possible_at }
import ./tunnel { counted }

// The clues in `reasons` leave only the amounts in `left`.
pub data Deduction { left: DropSet, reasons: List<Clue> }

pub type Advice = wrong_number(Drops) | wrong_notes | wrong_strike(Strike) | deduce(Deduction)
pub data Hint { chamber: Size, advice: Advice }

// Whether this clue, read by itself, would allow `drops` in the chamber if nothing were struck out.
spec fn allows_ignoring_strikes(
  clue: Clue,
  chamber: Size,
  drops: Drops,
  options: [DropSet],
) -> Bool {
  depth = clue.chambers.find(chamber) else return true
  clue.is_within(options.size) and could_hold(depth, drops, clue.total, clue.along(options))
}

// Whether `left` has just the amounts that the marks and each of these clues leave for the chamber.
spec fn leave(clues: [Clue], left: DropSet, chamber: Size, options: [DropSet]) -> Bool {
  chamber < options.size and every drops: Drops {
    left.has(drops)
      == (options[chamber].has(drops)
        and every clue in clues { allows_ignoring_strikes(clue, chamber, drops, options) })
  }
}

spec fn Deduction.is_justified(self, nest: Nest, chamber: Size, options: [DropSet]) -> Bool {
  leave(@reasons, @left, chamber, options)
    and every clue in @reasons { nest.clues.has(clue) and clue.chambers.has(chamber) }
}

// Whether the step settles its chamber, or rules out an amount that the marks there still allow.
spec fn Deduction.improves_on(self, allowed: DropSet) -> Bool {
  @left.sole() is not none or any drops: Drops { allowed.has(drops) and not @left.has(drops) }
}

// A mistake comes first, since anything that's worked out from it could be wrong too.
pub fn find_hint(puzzle: Puzzle, sheet: Sheet) -> Hint? {
  require sheet.marks.size == puzzle.answer.size

  // A mistake is pointed out exactly when there is one, and it's the mistake that the hint says.
  claim (result?.advice is some(:wrong_number(_) | :wrong_notes))
    == not obeys(puzzle.answer, sheet.options())
  claim if result is some(hint) and hint.advice is :wrong_number(drops) {
    sheet.marks[hint.chamber].number == drops and puzzle.answer[hint.chamber] != drops
  }

  claim if result is some(hint) and hint.advice is :wrong_notes {
    mark = sheet.marks[hint.chamber]
    mark.number is none and not mark.options().has(puzzle.answer[hint.chamber])
  }

  // A wrong strike comes next. It's one that the player made, and that the answer uses.
  claim (result?.advice is some(:wrong_strike(_)))
    == (obeys(puzzle.answer, sheet.options())
      and not strikes_are_right(sheet.strikes, puzzle.answer, puzzle.nest))
  claim if result is some(hint) and hint.advice is :wrong_strike(strike) {
    clue = puzzle.nest.clues[strike.clue]
    sheet.strikes.has(strike)
      and is_made_of(counted(clue.along(puzzle.answer)), strike.set)
      and clue.chambers.has(hint.chamber)
  }

  // The clues that a hint names cross its chamber, and by themselves leave just what it says.
  claim if result is some(hint) and hint.advice is :deduce(step) {
    step.is_justified(puzzle.nest, hint.chamber, sheet.options())
  }

  // No step overwrites a number, or leads a player away from the answer.
  claim if result is some(hint) and hint.advice is :deduce(step) {
    sheet.marks[hint.chamber].number is none and step.left.has(puzzle.answer[hint.chamber])
  }

  claim if result is some(hint) and hint.advice is :deduce(step) {
    step.improves_on(sheet.marks[hint.chamber].options())
  }

  if find_mistake(puzzle.answer, sheet) is some(mistake) { return mistake }
  if find_wrong_strike(puzzle, sheet) is some(mistake) { return mistake }
  easiest_step(puzzle.nest, sheet)
}

fn find_mistake(answer: [Drops], sheet: Sheet) -> Hint? {
  for chamber, mark in sheet.marks {
    if mark.options().has(answer[chamber]) { continue }
    return Hint {
      chamber,
      advice: if mark.number is some(drops) { :wrong_number(drops) } else { :wrong_notes },
    }
  }

  none
}

fn find_wrong_strike(puzzle: Puzzle, sheet: Sheet) -> Hint? {
  claim (result is none) == strikes_are_right(sheet.strikes, puzzle.answer, puzzle.nest)

  for clue in puzzle.nest.clues {
    strike = Strike { clue: clue.id, set: DropSet.of(counted(clue.along(puzzle.answer))) }
    if sheet.strikes.has(strike) {
      return Hint { chamber: clue.chambers[0], advice: :wrong_strike(strike) }
    }
  }

  none
}

// The easiest step leaves the fewest amounts, and then takes the fewest clues.
fn easiest_step(nest: Nest, sheet: Sheet) -> Hint? {
  claim if result is some(hint) and hint.advice is :deduce(step) {
    step.is_justified(nest, hint.chamber, sheet.options())
      and sheet.marks[hint.chamber].number is none
      and step.improves_on(sheet.marks[hint.chamber].options())
  }

  options = sheet.options()
  prove leaves_a_choice(options)
  var steps = List<(Size, Deduction)>()
  for chamber, mark in sheet.marks {
    invariant every found in steps {
      found.1.is_justified(nest, found.0, options)
        and sheet.marks[found.0].number is none
        and found.1.improves_on(options[found.0])
    }

    if mark.number is not none { continue }
    step = deduce_at(nest, chamber, options)
    if step.left != options[chamber] or step.left.count() == 1 { steps.push((chamber, step)) }
  }

  easiest = try steps.min_by(((_, step)) => (step.left.count(), step.reasons.size))
  Hint { chamber: easiest.0, advice: :deduce(easiest.1) }
}

fn deduce_at(nest: Nest, chamber: Size, options: [DropSet]) -> Deduction {
  claim every ants: List<Drops> {
    if nest.is_solved_by(ants) and obeys(ants, options) { result.left.has(ants[chamber]) }
  }

  claim if leaves_a_choice(options) { result.is_justified(nest, chamber, options) }

  crossing = nest.clues_through(chamber)
  left = left_by(crossing, chamber, options)

  // A clue isn't named if the others say as much without it. Longer tunnels are left out first.
  var reasons = copy crossing
  for clue in crossing.sorted_by(it => -it.chambers.size) {
    others = reasons.filter(other => other.id != clue.id)
    if left_by(others, chamber, options) == left { reasons = others }
  }

  Deduction { left, reasons }
}

fn left_by(clues: [Clue], chamber: Size, options: [DropSet]) -> DropSet {
  claim if leaves_a_choice(options) { leave(clues, result, chamber, options) }

  var left = options[chamber]
  for clue in clues {
    depth = clue.chambers.find(chamber) else continue
    left = left.shared_with(possible_at(clue, depth, options))
  }

  left
}

// A hint enters and erases just as the pad does. Only Take it out can be a correction, since the
// others are for a chamber with no number. `previous` is the sheet that Undo would put back, if
// any.
pub fn Hint.follow(self, nest: Nest, previous: Sheet?, edit sheet: Sheet) {
  require @chamber < sheet.marks.size == nest.chambers.size and could_precede(previous, sheet)
  spec restored = with_notes_back(previous, old sheet, @chamber)

  // Taking a hint writes just what it says, and only filling in a number or taking one out changes
  // other chambers.
  claim sheet.marks.size == old sheet.marks.size
  claim if @advice is :deduce(step)
      and step.left.sole() is some(drops)
      and old sheet.marks[@chamber].number != drops {
    is_entry(nest, restored, sheet, @chamber, drops)
  } else if @advice is :wrong_number(_) | :wrong_notes {
    is_taken_out(previous, old sheet, sheet, @chamber)
  } else {
    every other, kept in old sheet.marks { other == @chamber or sheet.marks[other] == kept }
  }

  claim if @advice is :deduce(step)
      and not step.left.is_empty()
      and old sheet.marks[@chamber].number is none {
    sheet.marks[@chamber].options() == step.left
  }

  // Restoring a combination changes nothing else, and no other hint changes a strike.
  claim if @advice is :wrong_strike(strike) {
    sheet.marks == old sheet.marks and every other: Strike {
      sheet.strikes.has(other) == ((old sheet.strikes).has(other) and other != strike)
    }
  } else {
    sheet.strikes == old sheet.strikes
  }

  match @advice {
    :wrong_number(_) | :wrong_notes => change_mark(nest, previous, edit sheet, @chamber, :erase)
    :wrong_strike(strike) => sheet.strikes.retain(other => other != strike)
    :deduce(step) if step.left.sole() is some(drops) =>
      change_mark(nest, previous, edit sheet, @chamber, :enter(drops))
    :deduce(step) => sheet.marks[@chamber].notes = step.left
  }
}
