// Finds the next thing that a player could work out from their own marks.
import ./catalog { Puzzle }
import ./combinations { obeys }
import ./drops { DropSet, Drops }
import ./nest { Clue, Nest }
import ./sheet { Sheet }
import ./solver { possible_at }

// The clues in `reasons` leave only the amounts in `left`.
pub data Deduction { left: DropSet, reasons: List<Clue> }

pub type Advice = wrong_number(Drops) | wrong_notes | deduce(Deduction)
pub data Hint { chamber: Size, advice: Advice }

// A mistake comes first, since anything that's worked out from it could be wrong too.
pub fn find_hint(puzzle: Puzzle, sheet: Sheet) -> Hint? {
  if find_mistake(puzzle.answer, sheet) is some(mistake) { return mistake }
  easiest_step(puzzle.nest, sheet)
}

fn find_mistake(answer: [Drops], sheet: Sheet) -> Hint? {
  for chamber, mark in sheet.marks {
    if mark.options().has(answer[chamber]) { continue }
    return Hint {
      chamber,
      advice: if mark.number is some(drops) { :wrong_number(drops) } else { :wrong_notes },
    }
  }

  none
}

// The easiest step leaves the fewest amounts, and then takes the fewest clues.
fn easiest_step(nest: Nest, sheet: Sheet) -> Hint? {
  options = sheet.options()
  var steps = List<(Size, Deduction)>()
  for chamber, mark in sheet.marks {
    if mark.number is not none { continue }
    step = deduce_at(nest, chamber, options)
    if step.left != options[chamber] or step.left.count() == 1 { steps.push((chamber, step)) }
  }

  easiest = try steps.min_by(((_, step)) => (step.left.count(), step.reasons.size))
  Hint { chamber: easiest.0, advice: :deduce(easiest.1) }
}

fn deduce_at(nest: Nest, chamber: Size, options: [DropSet]) -> Deduction {
  claim every ants: List<Drops> {
    if nest.is_solved_by(ants) and obeys(ants, options) { result.left.has(ants[chamber]) }
  }

  crossing = nest.clues_through(chamber)
  left = left_by(crossing, chamber, options)

  // A clue isn't named if the others say as much without it. Longer tunnels are left out first.
  var reasons = copy crossing
  for clue in crossing.sorted_by(it => -it.chambers.size) {
    others = reasons.filter(other => other.id != clue.id)
    if left_by(others, chamber, options) == left { reasons = others }
  }

  Deduction { left, reasons }
}

fn left_by(clues: [Clue], chamber: Size, options: [DropSet]) -> DropSet {
  var left = options[chamber]
  for clue in clues {
    depth = clue.chambers.find(chamber) else continue
    left = left.shared_with(possible_at(clue, depth, options))
  }

  left
}

pub fn Hint.follow(self, edit sheet: Sheet) {
  edit mark = sheet.marks[@chamber]
  match @advice {
    :wrong_number(_) | :wrong_notes => mark.erase()
    :deduce(step) if step.left.count() == 1 => mark.number = step.left.sole()
    :deduce(step) => mark.notes = step.left
  }
}
