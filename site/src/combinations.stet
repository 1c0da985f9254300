// Works out which sets of numbers could still make up a clue.
//
// A tunnel's `options` give, for each chamber from the mouth inward, the amounts that the player's
// marks allow there.
import ./drops { DropSet, Drops, amounts, every_set, full }
import ./tunnel { are_distinct, counted, meets }

part proofs/combinations

pub spec fn obeys(ants: [Drops], options: [DropSet]) -> Bool {
  ants.size == options.size and every i in 0..ants.size { options[i].has(ants[i]) }
}

pub spec fn is_made_of(stretch: [Drops], set: DropSet) -> Bool {
  every drops: Drops { set.has(drops) == stretch.has(drops) }
}

pub spec fn leaves_a_choice(options: [DropSet]) -> Bool {
  every allowed in options { not allowed.is_empty() }
}

// Whether some way to fill the tunnel obeys the marks, and meets the clue by counting just `set`.
pub spec fn has_a_filling(set: DropSet, total: Int, options: [DropSet]) -> Bool {
  any ants: List<Drops> {
    obeys(ants, options) and meets(ants, total) and is_made_of(counted(ants), set)
  }
}

pub fn combinations(total: Int, options: [DropSet]) -> List<DropSet> {
  claim every set in result { set.total() == total }
  claim every i, set in result { not result[..i].has(set) }

  every_set().filter(set => set.total() == total and can_arrange(set, options))
}

pub fn is_possible(total: Int, options: [DropSet]) -> Bool {
  claim every ants: List<Drops> {
    if obeys(ants, options) and meets(ants, total) { result }
  }

  claim if result and leaves_a_choice(options) {
    any ants: List<Drops> { obeys(ants, options) and meets(ants, total) }
  }

  listed = combinations(total, options)
  prove if leaves_a_choice(options) and not listed.is_empty() {
    has_a_filling(listed[0], total, options)
  } by {
    nothing_impossible_is_listed(listed[0], total, options)
  }

  prove every ants: List<Drops> {
    if obeys(ants, options) and meets(ants, total) { not listed.is_empty() }
  } by {
    nothing_possible_is_dropped(ants, options, total)
  }

  not listed.is_empty()
}

// Whether the amounts can be put in some order that is exactly the tunnel's counted stretch.
fn can_arrange(set: DropSet, options: [DropSet]) -> Bool {
  if options.is_empty() { return set.is_empty() }

  amounts.any(first => {
    if not (set.has(first) and options[0].has(first)) { return false }
    rest = set.minus(first)
    if first == full { rest.is_empty() } else { can_arrange(rest, options[1..]) }
  })
}

// Any way to fill the tunnel that meets the clue and obeys the marks is in the list.
pub proof fn nothing_possible_is_dropped(ants: [Drops], options: [DropSet], total: Int) {
  require obeys(ants, options) and meets(ants, total)
  claim combinations(total, options).has(DropSet.of(counted(ants)))

  a_counted_stretch_can_be_arranged(ants, options, DropSet.of(counted(ants)))
}

// A chamber that allowed nothing would leave no filling at all, but the list doesn't look behind a
// six. A player's marks always allow something.
pub proof fn the_list_is_exact(total: Int, options: [DropSet]) {
  require leaves_a_choice(options)
  claim every set: DropSet {
    combinations(total, options).has(set) == has_a_filling(set, total, options)
  }

  prove every set in combinations(total, options) { has_a_filling(set, total, options) } by {
    nothing_impossible_is_listed(set, total, options)
  }

  prove every set: DropSet {
    every ants: List<Drops> {
      if obeys(ants, options) and meets(ants, total) and is_made_of(counted(ants), set) {
        combinations(total, options).has(set)
      }
    }
  } by {
    a_counted_stretch_can_be_arranged(ants, options, set)
  }
}
