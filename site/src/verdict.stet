// Judges a clue by the numbers in its tunnel so far. An empty chamber is none.
import ./combinations { is_possible }
import ./drops { DropSet, Drops, full }
import ./tunnel { counted, first_repeat, meets, reach }

pub type Verdict = open | met | broken(Fault)
pub type Fault = repeats(Drops) | adds_up_to(Int) | out_of_reach

spec fn completes(ants: [Drops], numbers: [Drops?]) -> Bool {
  ants.size == numbers.size
    and every i in 0..ants.size { numbers[i] is none or numbers[i] == ants[i] }
}

// A sum that's already too large is reported before the stretch is whole, so it may still grow.
spec fn is_true_of(fault: Fault, stretch: [Drops], total: Int) -> Bool {
  match fault {
    :repeats(drops) => stretch.count(other => other == drops) >= 2
    :adds_up_to(sum) => total < sum <= stretch.sum() or stretch.sum() == sum < total
    :out_of_reach => not meets(stretch, total)
  }
}

pub fn judge(total: Int, numbers: [Drops?]) -> Verdict {
  // However the empty chambers are filled, a clue that's met stays met and a broken one stays
  // broken.
  claim every ants: List<Drops> {
    if completes(ants, numbers) and result != :open { meets(ants, total) == (result == :met) }
  }

  // It's left open only while it could still go either way.
  claim if result == :open {
    any ants: List<Drops> { completes(ants, numbers) and meets(ants, total) }
  }

  claim if result == :open {
    any ants: List<Drops> { completes(ants, numbers) and not meets(ants, total) }
  }

  claim if result is :broken(fault) {
    every ants: List<Drops> {
      if completes(ants, numbers) { is_true_of(fault, counted(ants), total) }
    }
  }

  // The sum that's given is exactly that of the ants as far as the first six or the first gap.
  claim if result is :broken(:adds_up_to(sum)) { sum == surely_counted(numbers).sum() }

  stretch = surely_counted(numbers)
  is_whole = stretch.size == numbers.size or stretch.last() == full
  prove every ants: List<Drops> {
    if completes(ants, numbers) { begins(stretch, counted(ants), is_whole) }
  } by {
    the_count_begins_with(stretch, ants)
  }

  if is_whole and meets(stretch, total) { return :met }
  if can_be_met(total, numbers) {
    proof a_counted_gap_can_be_filled_wrongly(numbers, stretch.size, total)
    return :open
  }

  if first_repeat(stretch) is some(drops) { return :broken(:repeats(drops)) }
  :broken(
    if is_whole or stretch.sum() > total { :adds_up_to(stretch.sum()) } else { :out_of_reach }
  )
}

fn can_be_met(total: Int, numbers: [Drops?]) -> Bool {
  claim result == any ants: List<Drops> { completes(ants, numbers) and meets(ants, total) }

  options = numbers.map(number => number.map(DropSet.only) else DropSet.anything())
  is_possible(total, options)
}

// Returns the numbers from the mouth as far as the first six or the first gap. A gap could turn out
// to be a six, so whatever follows one may not count.
pub fn surely_counted(numbers: [Drops?]) -> List<Drops> {
  claim result.size <= numbers.size and every i, drops in result { numbers[i] == drops }
  claim every i in 0..result.size - 1 { result[i] != full }
  claim result.size == numbers.size or result.last() == full or numbers[result.size] is none

  var stretch = List<Drops>()
  for number in numbers {
    drops = number else break
    stretch.push(drops)
    if drops == full { break }
  }

  stretch
}

// Returns how many chambers the clue could count at most. The rest are behind a six.
pub fn furthest_reach(numbers: [Drops?]) -> Size {
  claim result <= numbers.size and every i in 0..result - 1 { numbers[i] != full }
  claim result == numbers.size or (result > 0 and numbers[result - 1] == full)

  if numbers.find(full) is some(plug) { plug + 1 } else { numbers.size }
}

// A 1 and a 2 in the gap give different sums, so they can't both be right.
proof fn a_counted_gap_can_be_filled_wrongly(numbers: [Drops?], gap: Size, total: Int) {
  require gap < numbers.size and numbers[gap] is none
  require every i in 0..gap { numbers[i] != full }
  claim any ants: List<Drops> { completes(ants, numbers) and not meets(ants, total) }

  low: [Drops] = numbers.map(number => number else 1)
  high: [Drops] = low[..gap] + [2] + low[gap + 1..]

  // Both agree with the player's numbers, so either can serve as the wrong filling.
  prove completes(low, numbers) and completes(high, numbers)

  // Neither is a six, so both fillings are counted equally far, and their sums differ by one.
  prove gap < reach(low) and reach(high) == reach(low)
}

spec fn begins(start: [Drops], stretch: [Drops], is_whole: Bool) -> Bool {
  start.size <= stretch.size
    and stretch[..start.size] == start
    and start.sum() <= stretch.sum()
    and if is_whole { stretch == start and counted(start) == start }
}

proof fn the_count_begins_with(start: [Drops], ants: [Drops]) {
  require start.size <= ants.size and every i, drops in start { ants[i] == drops }
  require every i in 0..start.size - 1 { start[i] != full }
  claim begins(start, counted(ants), start.size == ants.size or start.last() == full)
}
