// What the player has written in a nest.
import json { Json }
import ./combinations {
  combinations, has_a_filling, nothing_possible_is_dropped, the_list_is_exact,
}
import ./drops { DropSet, Drops }
import ./nest { Clue, Nest }
import ./tunnel { counted, meets }

// A number covers the chamber's notes, and they come back if it's erased.
pub data Mark { number: Drops? = none, notes: DropSet = DropSet.empty() }
pub Mark is Json

pub fn Mark.options(self) -> DropSet {
  claim every drops: Drops {
    result.has(drops) == match @number {
      some(number) => drops == number
      none => @notes.is_empty() or @notes.has(drops)
    }
  }

  if @number is some(number) { return DropSet.only(number) }
  if @notes.is_empty() { DropSet.anything() } else { @notes }
}

pub fn Mark.is_blank(self) -> Bool { @number is none and @notes.is_empty() }

// Noting an amount in a filled chamber takes its number out, so that the note can be seen.
pub fn Mark.toggle_note(edit self, drops: Drops) {
  claim @number is none
  claim @notes.has(drops) == (old @number is not none or not old @notes.has(drops))
  claim every other: Drops {
    other == drops or @notes.has(other) == (old @notes).has(other)
  }

  is_showing = @number is none and @notes.has(drops)
  @notes = if is_showing { @notes.minus(drops) } else { @notes.plus(drops) }
  @number = none
}

pub fn Mark.erase(edit self) {
  claim @number is none
  claim if old @number is none { @notes.is_empty() } else { @notes == old @notes }

  if @number is none { @notes = DropSet.empty() }
  @number = none
}

// A combination that the player has struck out by hand. It stays in the clue's list, with a line
// through it, so that it can be brought back.
pub data Strike { clue: Size, set: DropSet }
pub Strike is Json

pub data Sheet { marks: List<Mark>, strikes: List<Strike> = [] }
pub Sheet is Json

pub fn Sheet.blank(size: Size) -> Sheet { Sheet { marks: List.filled(size, Mark {}) } }

pub fn Sheet.numbers(self) -> List<Drops?> {
  claim result.size == @marks.size and every i, mark in @marks { result[i] == mark.number }

  @marks.map(mark => mark.number)
}

pub fn Sheet.options(self) -> List<DropSet> {
  claim result.size == @marks.size and every i, mark in @marks { result[i] == mark.options() }

  @marks.map(mark => mark.options())
}

pub fn Sheet.combinations_for(self, clue: Clue) -> List<DropSet> {
  require clue.is_within(@marks.size)

  // A combination is listed exactly when the clue and the player's marks allow it.
  claim every set: DropSet {
    result.has(set) == has_a_filling(set, clue.total, clue.along(@options()))
  }

  claim every i, set in result { not result[..i].has(set) }

  proof the_list_is_exact(clue.total, clue.along(@options()))
  combinations(clue.total, clue.along(@options()))
}

// A player whose marks are right so far always finds the true combination in the list.
pub proof fn right_marks_keep_the_answer_listed(sheet: Sheet, clue: Clue, answer: [Drops]) {
  require clue.is_within(answer.size) and meets(clue.along(answer), clue.total)
  require sheet.marks.size == answer.size
  require every i, mark in sheet.marks { mark.options().has(answer[i]) }
  claim sheet.combinations_for(clue).has(DropSet.of(counted(clue.along(answer))))

  nothing_possible_is_dropped(clue.along(answer), clue.along(sheet.options()), clue.total)
}

pub fn Sheet.toggle_strike(edit self, strike: Strike) {
  claim @marks == old @marks
  claim every other: Strike {
    (@strikes.has(other) != (old @strikes).has(other)) == (other == strike)
  }

  if @strikes.has(strike) {
    @strikes.retain(other => other != strike)
  } else {
    @strikes.push(strike)
  }
}

pub fn Sheet.is_blank(self) -> Bool { self == Sheet.blank(@marks.size) }

// Whether every chamber has a number, and those numbers are `ants`.
pub spec fn Sheet.is_filled_with(self, ants: [Drops]) -> Bool {
  ants.size == @marks.size and every i, mark in @marks { mark.number == ants[i] }
}

// An empty chamber leaves the list of ants too short to be an answer.
pub fn Sheet.solves(self, nest: Nest) -> Bool {
  require @marks.size == nest.chambers.size
  claim if result {
    every mark in @marks { mark.number is not none }
  }

  // A sheet is solved exactly when it's full and meets every clue.
  claim result == any ants: List<Drops> {
    @is_filled_with(ants) and every clue in nest.clues { meets(clue.along(ants), clue.total) }
  }

  written = @marks.filter_map(mark => mark.number)
  prove if written.size == @marks.size { @is_filled_with(written) }

  nest.is_solved_by(written)
}
