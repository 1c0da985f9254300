// All that's kept in the browser between visits.
import json { Json }
import ./catalog { NestNumber, nest_count }
import ./nest { Nest }
import ./sheet { Sheet }

pub data Progress {
  sheets: Map<Int, Sheet> = Map(),
  solved: Set<Int> = Set(),
  last_played: NestNumber = 1,
}

pub Progress is Json

pub fn Progress.sheet(self, nest_number: NestNumber, size: Size) -> Sheet {
  // Whatever was saved, the page gets a mark for each chamber.
  claim result.marks.size == size
  claim if @sheets.get(nest_number) is some(kept) and kept.marks.size == size { result == kept }

  if @sheets.get(nest_number) is some(sheet) and sheet.marks.size == size { return sheet }
  Sheet.blank(size)
}

// A nest stays solved even if it's cleared to be played again.
pub fn Progress.keep(edit self, nest_number: NestNumber, nest: Nest, sheet: Sheet) {
  require sheet.marks.size == nest.chambers.size
  claim @sheets.get(nest_number) == sheet
  claim every other: Int {
    if other != nest_number { @sheets.get(other) == (old @sheets).get(other) }
  }

  claim every other in old @solved { @solved.has(other) }

  // A nest is counted as solved when its own sheet solves it, and in no other way.
  claim if sheet.solves(nest) { @solved.has(nest_number) }
  claim every other in @solved {
    (old @solved).has(other) or (other == nest_number and sheet.solves(nest))
  }

  @sheets[nest_number] = sheet
  @last_played = nest_number
  if sheet.solves(nest) { _ = @solved.add(nest_number) }
}

pub type Standing = untouched | started | solved

pub fn Progress.standing(self, nest_number: NestNumber) -> Standing {
  claim (result == :solved) == @solved.has(nest_number)

  if @solved.has(nest_number) { return :solved }
  sheet = @sheets.get(nest_number) else return :untouched
  if sheet.is_blank() { :untouched } else { :started }
}

// Looks onward from `nest_number`, and then from the start.
pub fn Progress.next_unsolved(self, nest_number: NestNumber) -> NestNumber? {
  claim if result is some(next) { next != nest_number and not @solved.has(next) }
  claim if result is none {
    every other: NestNumber { other == nest_number or @solved.has(other) }
  }

  for step in 0..nest_count - 1 {
    invariant every other: NestNumber {
      if nest_number < other <= nest_number + step or other + nest_count <= nest_number + step {
        @solved.has(other)
      }
    }

    next = (nest_number + step) % nest_count + 1
    if not @solved.has(next) { return next }
  }

  none
}

test "the next nest skips the solved ones, and goes round" {
  var progress = Progress { solved: Set.of([1, 2, 99, 100]) }
  expect progress.next_unsolved(3) == 4
  expect progress.next_unsolved(98) == 3
  for nest_number in 1..=100 { _ = progress.solved.add(nest_number) }
  expect progress.next_unsolved(50) is none
}
