// Which numbers fit a chamber, going by the player's numbers, notes and strikes.
import ./combinations {
  combinations, has_a_filling, is_made_of, leaves_a_choice, nothing_possible_is_dropped, obeys,
  the_list_is_exact,
}
import ./drops { DropSet, Drops, amounts }
import ./nest { Clue, Nest }
import ./sheet { Sheet, Strike }
import ./tunnel { counted, meets }

// Whether this filling of the clue's tunnel uses no combination that's struck out from that clue.
pub spec fn avoids(ants: [Drops], clue: Clue, strikes: [Strike]) -> Bool {
  every strike in strikes {
    strike.clue != clue.id or not is_made_of(counted(ants), strike.set)
  }
}

// Whether the answer uses no combination that's struck out.
pub spec fn strikes_are_right(strikes: [Strike], answer: [Drops], nest: Nest) -> Bool {
  answer.size == nest.chambers.size
    and every clue in nest.clues { avoids(clue.along(answer), clue, strikes) }
}

// Whether this filling has `drops` at that depth, and agrees with the marks at every other.
spec fn puts(ants: [Drops], drops: Drops, depth: Size, tunnel: [DropSet]) -> Bool {
  ants.size == tunnel.size and every i in 0..ants.size {
    if i == depth { ants[i] == drops } else { tunnel[i].has(ants[i]) }
  }
}

// Whether this clue, read by itself, would allow `drops` in the chamber if that were blank.
spec fn has_room(
  clue: Clue,
  chamber: Size,
  drops: Drops,
  options: [DropSet],
  strikes: [Strike],
) -> Bool {
  depth = clue.chambers.find(chamber) else return true
  clue.is_within(options.size) and any ants: List<Drops> {
    puts(ants, drops, depth, clue.along(options))
      and meets(ants, clue.total)
      and avoids(ants, clue, strikes)
  }
}

// Whether `drops` fits the chamber, disregarding that chamber's own number and notes.
pub spec fn would_fit(drops: Drops, nest: Nest, sheet: Sheet, chamber: Size) -> Bool {
  every clue in nest.clues {
    has_room(clue, chamber, drops, sheet.options(), sheet.strikes)
  }
}

pub spec fn fits(drops: Drops, nest: Nest, sheet: Sheet, chamber: Size) -> Bool {
  chamber < sheet.marks.size
    and sheet.marks[chamber].options().has(drops)
    and would_fit(drops, nest, sheet, chamber)
}

// Whether the player's numbers, notes and strikes all agree with this answer to the nest.
pub spec fn is_right(sheet: Sheet, nest: Nest, answer: [Drops]) -> Bool {
  answer.size == nest.chambers.size
    and (every clue in nest.clues { meets(clue.along(answer), clue.total) })
    and obeys(answer, sheet.options())
    and strikes_are_right(sheet.strikes, answer, nest)
}

pub fn what_fits(nest: Nest, sheet: Sheet, chamber: Size) -> DropSet {
  require chamber < sheet.marks.size == nest.chambers.size
  claim every drops: Drops { result.has(drops) == fits(drops, nest, sheet, chamber) }
  claim every answer: List<Drops> {
    if is_right(sheet, nest, answer) { result.has(answer[chamber]) }
  }

  // The answer itself is the filling that each clue needs.
  prove every answer: List<Drops> {
    every clue in nest.clues {
      if is_right(sheet, nest, answer) {
        has_room(clue, chamber, answer[chamber], sheet.options(), sheet.strikes)
      }
    }
  }

  what_would_fit(nest, sheet, chamber).shared_with(sheet.marks[chamber].options())
}

// Returns what would fit if the chamber were blank.
pub fn what_would_fit(nest: Nest, sheet: Sheet, chamber: Size) -> DropSet {
  require chamber < sheet.marks.size == nest.chambers.size
  claim every drops: Drops { result.has(drops) == would_fit(drops, nest, sheet, chamber) }

  options = sheet.options()
  prove leaves_a_choice(options)
  fitting = amounts.filter(drops => {
    nest.clues.all(clue => would_allow(clue, chamber, drops, options, sheet.strikes))
  })

  DropSet.of(fitting)
}

// A clue would allow a number in a blank chamber if writing it there would leave something in the
// list that isn't struck out.
fn would_allow(
  clue: Clue,
  chamber: Size,
  drops: Drops,
  options: [DropSet],
  strikes: [Strike],
) -> Bool {
  proved require leaves_a_choice(options)
  claim result == has_room(clue, chamber, drops, options, strikes)

  depth = clue.chambers.find(chamber) else return true
  var trial = clue.along(options)
  trial[depth] = DropSet.only(drops)

  has_an_unstruck_combination(clue, trial, strikes)
}

fn has_an_unstruck_combination(clue: Clue, tunnel: [DropSet], strikes: [Strike]) -> Bool {
  proved require leaves_a_choice(tunnel)
  claim result == any ants: List<Drops> {
    obeys(ants, tunnel) and meets(ants, clue.total) and avoids(ants, clue, strikes)
  }

  listed = combinations(clue.total, tunnel)
  unstruck = listed.first_where(set => not strikes.has(Strike { clue: clue.id, set }))
  prove if unstruck is some(set) { has_a_filling(set, clue.total, tunnel) } by {
    the_list_is_exact(clue.total, tunnel)
  }

  prove every ants: List<Drops> {
    if unstruck is some(set) and is_made_of(counted(ants), set) { avoids(ants, clue, strikes) }
  } by {
    if unstruck is some(set) { a_filling_has_one_combination(ants, set, clue, strikes) }
  }

  prove every ants: List<Drops> {
    if obeys(ants, tunnel) and meets(ants, clue.total) and avoids(ants, clue, strikes) {
      unstruck is not none
    }
  } by {
    nothing_possible_is_dropped(ants, tunnel, clue.total)
  }

  unstruck is not none
}

proof fn a_filling_has_one_combination(ants: [Drops], set: DropSet, clue: Clue, strikes: [Strike]) {
  require is_made_of(counted(ants), set) and not strikes.has(Strike { clue: clue.id, set })
  claim avoids(ants, clue, strikes)
}
