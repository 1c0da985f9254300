// What fits, as README.md words it. This tries every filling, and shares no rule with the page.
import ./drops { Drops, amounts }
import ./nest { Clue, Nest }
import ./sheet { Mark, Sheet, Strike }

pub fn plainly_fitting(nest: Nest, sheet: Sheet, chamber: Size) -> List<Drops> {
  var left = copy amounts
  for clue in nest.clues {
    depth = clue.chambers.find(chamber) else continue
    allowed = fillings(clue, sheet).filter(ants => not is_struck(ants, clue, sheet.strikes))
    left.retain(drops => allowed.any(ants => ants[depth] == drops))
  }

  left
}

// The combinations in a clue's list, in the order that they're shown.
pub fn plainly_listed(clue: Clue, sheet: Sheet) -> List<List<Drops>> {
  var listed = List<List<Drops>>()
  for ants in fillings(clue, sheet) {
    if not listed.has(combination_of(ants)) { listed.push(combination_of(ants)) }
  }

  listed.sorted()
}

// Every filling of the clue's tunnel that agrees with the marks and meets the clue.
fn fillings(clue: Clue, sheet: Sheet) -> List<List<Drops>> {
  var found: List<List<Drops>> = [[]]
  for crossed in clue.chambers {
    choices = choices_of(sheet.marks[crossed])
    found = found.flat_map(start => choices.map(drops => start + [drops]))
  }

  found.filter(ants => {
    seen = combination_of(ants)
    seen.sum() == clue.total and Set.of(seen).size == seen.size
  })
}

fn choices_of(mark: Mark) -> List<Drops> {
  if mark.number is some(number) { return [number] }
  if mark.notes.is_empty() { amounts } else { mark.notes.list() }
}

// The ants as far as the first six, from smallest to largest.
fn combination_of(ants: [Drops]) -> List<Drops> {
  var seen = List<Drops>()
  for drops in ants {
    seen.push(drops)
    if drops == 6 { break }
  }

  seen.sorted()
}

fn is_struck(ants: [Drops], clue: Clue, strikes: [Strike]) -> Bool {
  strikes.any(strike => strike.clue == clue.id and strike.set.list() == combination_of(ants))
}
