// Judges a clue by the numbers in its tunnel so far. An empty chamber is none.
import ./combinations { is_possible }
import ./drops { DropSet, Drops, full }
import ./tunnel { counted, first_repeat, meets }

pub type Verdict = open | met | broken(Fault)
pub type Fault = repeats(Drops) | adds_up_to(Int) | out_of_reach

spec fn completes(ants: [Drops], numbers: [Drops?]) -> Bool {
  ants.size == numbers.size
    and every i in 0..ants.size { numbers[i] is none or numbers[i] == ants[i] }
}

pub fn judge(total: Int, numbers: [Drops?]) -> Verdict {
  // However the empty chambers are filled, a clue that's met stays met and a broken one stays
  // broken.
  claim every ants: List<Drops> {
    if completes(ants, numbers) and result != :open { meets(ants, total) == (result == :met) }
  }

  stretch = surely_counted(numbers)
  is_whole = stretch.size == numbers.size or stretch.last() == full
  prove every ants: List<Drops> {
    if is_whole and completes(ants, numbers) { counted(ants) == counted(stretch) }
  }

  if is_whole and meets(stretch, total) { return :met }
  if can_be_met(total, numbers) { return :open }
  if first_repeat(stretch) is some(drops) { return :broken(:repeats(drops)) }
  :broken(
    if is_whole or stretch.sum() > total { :adds_up_to(stretch.sum()) } else { :out_of_reach }
  )
}

fn can_be_met(total: Int, numbers: [Drops?]) -> Bool {
  claim every ants: List<Drops> {
    if completes(ants, numbers) and meets(ants, total) { result }
  }

  options = numbers.map(number => number.map(DropSet.only) else DropSet.anything())
  is_possible(total, options)
}

// Returns the numbers from the mouth as far as the first six or the first gap. A gap could turn out
// to be a six, so whatever follows one may not count.
pub fn surely_counted(numbers: [Drops?]) -> List<Drops> {
  var stretch = List<Drops>()
  for number in numbers {
    drops = number else break
    stretch.push(drops)
    if drops == full { break }
  }

  stretch
}

// Returns how many chambers the clue could count at most. The rest are behind a six.
pub fn furthest_reach(numbers: [Drops?]) -> Size {
  if numbers.find(full) is some(plug) { plug + 1 } else { numbers.size }
}
