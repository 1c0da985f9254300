// Which numbers fit a chamber, going by the player's numbers, notes and strikes.
import ./combinations { combinations, is_made_of, leaves_a_choice, obeys }
import ./drops { DropSet, Drops, amounts }
import ./nest { Clue, Nest }
import ./sheet { Sheet, Strike }
import ./tunnel { counted, meets }

// Whether this filling of the clue's tunnel uses no combination that's struck out from that clue.
pub spec fn avoids(ants: [Drops], clue: Clue, strikes: [Strike]) -> Bool {
  every strike in strikes {
    strike.clue != clue.id or not is_made_of(counted(ants), strike.set)
  }
}

// Whether the answer uses no combination that's struck out.
pub spec fn strikes_are_right(strikes: [Strike], answer: [Drops], nest: Nest) -> Bool {
  answer.size == nest.chambers.size
    and every clue in nest.clues { avoids(clue.along(answer), clue, strikes) }
}

// Whether some filling of the tunnel has `drops` at that depth, agrees with the marks at every
// other depth, meets the clue, and isn't struck out.
spec fn has_room(
  clue: Clue,
  depth: Size,
  drops: Drops,
  tunnel: [DropSet],
  strikes: [Strike],
) -> Bool {
  any ants: List<Drops> {
    ants.size == tunnel.size
      and ants.get(depth) == drops
      and (every i in 0..ants.size { i == depth or tunnel[i].has(ants[i]) })
      and meets(ants, clue.total)
      and avoids(ants, clue, strikes)
  }
}

// Whether `drops` fits the chamber, disregarding that chamber's own number and notes.
pub spec fn would_fit(drops: Drops, nest: Nest, sheet: Sheet, chamber: Size) -> Bool {
  sheet.marks.size == nest.chambers.size and every clue in nest.clues {
    if clue.chambers.find(chamber) is some(depth) {
      has_room(clue, depth, drops, clue.along(sheet.options()), sheet.strikes)
    }
  }
}

pub spec fn fits(drops: Drops, nest: Nest, sheet: Sheet, chamber: Size) -> Bool {
  chamber < sheet.marks.size
    and sheet.marks[chamber].options().has(drops)
    and would_fit(drops, nest, sheet, chamber)
}

pub fn what_fits(nest: Nest, sheet: Sheet, chamber: Size) -> DropSet {
  require chamber < sheet.marks.size == nest.chambers.size
  claim every drops: Drops { result.has(drops) == fits(drops, nest, sheet, chamber) }

  what_would_fit(nest, sheet, chamber).shared_with(sheet.marks[chamber].options())
}

// Returns what would fit if the chamber were blank.
pub fn what_would_fit(nest: Nest, sheet: Sheet, chamber: Size) -> DropSet {
  require chamber < sheet.marks.size == nest.chambers.size
  claim every drops: Drops { result.has(drops) == would_fit(drops, nest, sheet, chamber) }

  options = sheet.options()
  var left = DropSet.anything()
  for clue in nest.clues {
    depth = clue.chambers.find(chamber) else continue
    left = left.shared_with(allowed_by(clue, depth, clue.along(options), sheet.strikes))
  }

  left
}

fn allowed_by(clue: Clue, depth: Size, tunnel: [DropSet], strikes: [Strike]) -> DropSet {
  DropSet.of(amounts.filter(drops => allows(clue, depth, drops, tunnel, strikes)))
}

// A clue allows a number if writing it would leave something in the list that isn't struck out.
fn allows(clue: Clue, depth: Size, drops: Drops, tunnel: [DropSet], strikes: [Strike]) -> Bool {
  claim if leaves_a_choice(tunnel) { result == has_room(clue, depth, drops, tunnel, strikes) }

  var trial: List<DropSet> = copy tunnel
  trial[depth] = DropSet.only(drops)
  combinations(clue.total, trial).any(set => not strikes.has(Strike { clue: clue.id, set }))
}
