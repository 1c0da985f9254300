// The two presses that write what fits as notes.
import ./drops { Drops }
import ./fitting { fits, is_right, what_fits }
import ./nest { Nest }
import ./sheet { Mark, Sheet }

// Why a press changed nothing.
pub type Refusal = has_number | all_notes_fit | none_blank | nothing_fits(chamber: Size)

// Whether `mark` has no number, and notes just what fits that chamber of `sheet`.
spec fn is_pencilled(mark: Mark, nest: Nest, sheet: Sheet, chamber: Size) -> Bool {
  mark.number is none
    and not mark.notes.is_empty()
    and every drops: Drops { mark.notes.has(drops) == fits(drops, nest, sheet, chamber) }
}

spec fn is_stuck(nest: Nest, sheet: Sheet, chamber: Size) -> Bool {
  every drops: Drops { not fits(drops, nest, sheet, chamber) }
}

// While the player's marks and strikes are right, a press mustn't rule out a true number, or say
// that something is wrong.
spec fn does_no_harm(nest: Nest, before: Sheet, after: Sheet, refusal: Refusal?) -> Bool {
  every answer: List<Drops> {
    if is_right(before, nest, answer) {
      is_right(after, nest, answer) and refusal is not some(:nothing_fits(_))
    }
  }
}

pub fn pencil_in(nest: Nest, edit sheet: Sheet, chamber: Size) -> Refusal? {
  require chamber < sheet.marks.size == nest.chambers.size
  claim does_no_harm(nest, old sheet, sheet, result)
  claim (result is not none) == (sheet == old sheet)
  claim sheet.marks.size == old sheet.marks.size and sheet.strikes == old sheet.strikes
  claim every other, kept in old sheet.marks { other == chamber or sheet.marks[other] == kept }
  claim (result == :has_number) == (old sheet.marks[chamber].number is not none)
  claim match result {
    none | some(:all_notes_fit) => is_pencilled(sheet.marks[chamber], nest, old sheet, chamber)
    some(:nothing_fits(stuck)) => stuck == chamber and is_stuck(nest, old sheet, chamber)
    some(other) => other == :has_number
  }

  if sheet.marks[chamber].number is not none { return :has_number }
  notes = what_fits(nest, sheet, chamber)
  if notes.is_empty() { return :nothing_fits(chamber) }
  if notes == sheet.marks[chamber].notes { return :all_notes_fit }
  sheet.marks[chamber].notes = notes
  none
}

pub fn pencil_all(nest: Nest, edit sheet: Sheet) -> Refusal? {
  require sheet.marks.size == nest.chambers.size
  claim does_no_harm(nest, old sheet, sheet, result)
  claim (result is not none) == (sheet == old sheet)
  claim sheet.marks.size == old sheet.marks.size and sheet.strikes == old sheet.strikes
  claim match result {
    none => every chamber, before in old sheet.marks {
      after = sheet.marks[chamber]
      if before.is_blank() {
        is_pencilled(after, nest, old sheet, chamber)
      } else {
        after == before
      }
    }
    some(:nothing_fits(stuck)) => every chamber in 0..=stuck {
      (old sheet.marks[chamber].is_blank() and is_stuck(nest, old sheet, chamber))
        == (chamber == stuck)
    }
    some(other) => other == :none_blank and every mark in old sheet.marks { not mark.is_blank() }
  }

  if not sheet.marks.any(mark => mark.is_blank()) { return :none_blank }
  var marks = copy sheet.marks
  for chamber, mark in sheet.marks {
    if not mark.is_blank() { continue }
    notes = what_fits(nest, sheet, chamber)
    if notes.is_empty() { return :nothing_fits(chamber) }
    marks[chamber].notes = notes
  }

  sheet.marks = marks
  none
}
