// Solves a nest as a person would: it takes one clue at a time, crosses out what that clue rules
// out, and never guesses.
import ./combinations { is_possible, leaves_a_choice, obeys }
import ./drops { DropSet, Drops, amounts }
import ./nest { Clue, Nest }
import ./tunnel { meets }

// Whether some way to fill a tunnel obeys its marks, meets its clue, and has `drops` at that depth.
pub spec fn could_hold(depth: Size, drops: Drops, total: Int, tunnel: [DropSet]) -> Bool {
  any ants: List<Drops> {
    obeys(ants, tunnel) and meets(ants, total) and ants.get(depth) == drops
  }
}

// Returns what this clue leaves for the chamber that's `depth` steps into its tunnel. `options`
// covers the whole nest.
pub fn possible_at(clue: Clue, depth: Size, options: [DropSet]) -> DropSet {
  require depth < clue.chambers.size and clue.is_within(options.size)
  claim every ants: List<Drops> {
    if obeys(ants, options) and meets(clue.along(ants), clue.total) {
      result.has(ants[clue.chambers[depth]])
    }
  }

  claim if leaves_a_choice(options) {
    every drops: Drops {
      result.has(drops) == could_hold(depth, drops, clue.total, clue.along(options))
    }
  }

  tunnel = clue.along(options)
  prove every ants: List<Drops> {
    if obeys(ants, options) {
      obeys(clue.along(ants), tunnel) and clue.along(ants)[depth] == ants[clue.chambers[depth]]
    }
  }

  DropSet.of(amounts.filter(drops => can_hold(depth, drops, clue.total, tunnel)))
}

fn can_hold(depth: Size, drops: Drops, total: Int, tunnel: [DropSet]) -> Bool {
  claim every ants: List<Drops> {
    if obeys(ants, tunnel) and meets(ants, total) and ants[depth] == drops { result }
  }

  claim if leaves_a_choice(tunnel) { result == could_hold(depth, drops, total, tunnel) }

  if not tunnel[depth].has(drops) { return false }
  var trial: List<DropSet> = copy tunnel
  trial[depth] = DropSet.only(drops)
  is_possible(total, trial)
}

fn narrow(clue: Clue, edit options: List<DropSet>) {
  claim every ants: List<Drops> {
    if obeys(ants, old options) and meets(clue.along(ants), clue.total) { obeys(ants, options) }
  }

  for depth, chamber in clue.chambers { options[chamber] = possible_at(clue, depth, options) }
}

// Returns what each chamber could still hold once no clue rules out anything more.
pub fn deduce(nest: Nest) -> List<DropSet> {
  claim every ants: List<Drops> {
    if nest.is_solved_by(ants) { obeys(ants, result) }
  }

  var options = List.filled(nest.chambers.size, DropSet.anything())
  loop {
    before = copy options
    for clue in nest.clues { narrow(clue, edit options) }
    if options == before { return options }
  }
}

// Returns none if the nest has no answer, has several, or would take a guess.
pub fn solve(nest: Nest) -> List<Drops>? {
  claim if result is some(answer) { nest.is_solved_by(answer) }
  claim if result is some(answer) {
    every other: List<Drops> {
      if nest.is_solved_by(other) { other == answer }
    }
  }

  var answer = List<Drops>()
  for set in deduce(nest) { answer.push(try set.sole()) }
  if nest.is_solved_by(answer) { answer } else { none }
}
