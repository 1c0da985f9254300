// The rule of the puzzle. A tunnel is given as its ants, in order from the mouth that has the clue.
import ./drops { Drops, full }

// Returns how many ants a clue counts.
pub fn reach(ants: [Drops]) -> Size {
  claim result <= ants.size

  // Nothing beyond a six is counted.
  claim every i in 0..result - 1 { ants[i] != full }

  // Only a six stops the count early, and she is included.
  claim result == ants.size or (result > 0 and ants[result - 1] == full)

  if ants.find(full) is some(plug) { plug + 1 } else { ants.size }
}

pub fn counted(ants: [Drops]) -> [Drops] {
  claim result.size == reach(ants) and every i, drops in result { drops == ants[i] }

  ants[..reach(ants)]
}

pub fn first_repeat(ants: [Drops]) -> Drops? {
  claim (result is none) == are_distinct(ants)
  claim if result is some(drops) { ants.count(other => other == drops) >= 2 }

  for i, drops in ants {
    if ants[..i].has(drops) { return drops }
  }

  none
}

pub spec fn are_distinct(ants: [Drops]) -> Bool {
  every later in 0..ants.size {
    every earlier in 0..later { ants[earlier] != ants[later] }
  }
}

pub fn meets(ants: [Drops], total: Int) -> Bool {
  claim result == (counted(ants).sum() == total and are_distinct(counted(ants)))

  stretch = counted(ants)
  stretch.sum() == total and first_repeat(stretch) is none
}

// A player is never faulted, or let off, for what they put behind a six.
pub proof fn ants_behind_a_six_never_matter(
  ants: [Drops],
  others: [Drops],
  plug: Size,
  total: Int,
) {
  require plug < ants.size and plug < others.size and ants[plug] == full
  require every i in 0..=plug { ants[i] == others[i] }
  claim meets(ants, total) == meets(others, total)
}
