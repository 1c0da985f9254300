// Works out which sets of numbers could still make up a clue.
//
// A tunnel's `options` give, for each chamber from the mouth inward, the amounts that the player's
// marks allow there.
import ./drops { DropSet, Drops, amounts, every_set, full }
import ./tunnel { are_distinct, counted, meets }

pub spec fn obeys(ants: [Drops], options: [DropSet]) -> Bool {
  ants.size == options.size and every i in 0..ants.size { options[i].has(ants[i]) }
}

pub spec fn is_made_of(stretch: [Drops], set: DropSet) -> Bool {
  every drops: Drops { set.has(drops) == stretch.has(drops) }
}

pub fn combinations(total: Int, options: [DropSet]) -> List<DropSet> {
  claim every set in result { set.total() == total }

  every_set().filter(set => set.total() == total and fits(set, options))
}

pub fn is_possible(total: Int, options: [DropSet]) -> Bool {
  claim every ants: List<Drops> {
    if obeys(ants, options) and meets(ants, total) { result }
  }

  listed = combinations(total, options)
  prove every ants: List<Drops> {
    if obeys(ants, options) and meets(ants, total) { not listed.is_empty() }
  } by {
    nothing_possible_is_dropped(ants, options, total)
  }

  not listed.is_empty()
}

// Whether the amounts can be put in some order that is exactly the tunnel's counted stretch.
fn fits(set: DropSet, options: [DropSet]) -> Bool {
  if options.is_empty() { return set.is_empty() }

  amounts.any(first => {
    if not (set.has(first) and options[0].has(first)) { return false }
    rest = set.minus(first)
    if first == full { rest.is_empty() } else { fits(rest, options[1..]) }
  })
}

// Any way to fill the tunnel that meets the clue and obeys the marks is in the list.
pub proof fn nothing_possible_is_dropped(ants: [Drops], options: [DropSet], total: Int) {
  require obeys(ants, options) and meets(ants, total)
  claim combinations(total, options).has(DropSet.of(counted(ants)))

  a_counted_stretch_fits(ants, options, DropSet.of(counted(ants)))
}

proof fn a_counted_stretch_fits(ants: [Drops], options: [DropSet], set: DropSet) {
  require obeys(ants, options) and are_distinct(counted(ants)) and is_made_of(counted(ants), set)
  claim fits(set, options) and set.total() == counted(ants).sum()

  if ants.size > 0 and ants[0] != full {
    a_counted_stretch_fits(ants[1..], options[1..], set.minus(ants[0]))
  }
}
