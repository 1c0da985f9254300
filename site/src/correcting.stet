// Correcting a number, which brings back the notes that its entry has just rubbed out.
//
// `previous` is the sheet that Undo would put back, or none if there's nothing to undo.
import ./drops { Drops }
import ./sheet { Sheet }

pub fn could_precede(previous: Sheet?, sheet: Sheet) -> Bool {
  earlier = previous else return true
  earlier.marks.size == sheet.marks.size
}

// Only an entry writes a number, and it takes out no other number's notes. So the two sheets show
// whether the last move entered this chamber's number, and what that rubbed out.
pub fn with_notes_back(previous: Sheet?, sheet: Sheet, chamber: Size) -> Sheet {
  require chamber < sheet.marks.size and could_precede(previous, sheet)
  claim result.strikes == sheet.strikes and result.marks.size == sheet.marks.size
  claim every at, mark in sheet.marks { result.marks[at].number == mark.number }
  claim every at, mark in sheet.marks {
    every drops: Drops {
      comes_back = previous is some(earlier)
        and sheet.marks[chamber].number == drops
        and earlier.marks[chamber].number != drops
        and earlier.marks[at].notes.has(drops)
      result.marks[at].notes.has(drops) == (mark.notes.has(drops) or comes_back)
    }
  }

  // A chamber with no number has nothing to correct.
  claim if sheet.marks[chamber].number is none { result == sheet }

  earlier = previous else return sheet
  drops = sheet.marks[chamber].number else return sheet
  if earlier.marks[chamber].number == drops { return sheet }
  var restored = copy sheet
  for at, mark in sheet.marks {
    if earlier.marks[at].notes.has(drops) { restored.marks[at].notes = mark.notes.plus(drops) }
  }

  restored
}

// Whether the number is out, the notes are back, and the other chambers are otherwise as they were.
pub spec fn is_taken_out(previous: Sheet?, before: Sheet, after: Sheet, chamber: Size) -> Bool {
  require chamber < before.marks.size and could_precede(previous, before)

  after.strikes == before.strikes
    and after.marks.size == before.marks.size
    and after.marks[chamber].number is none
    and every at, mark in with_notes_back(previous, before, chamber).marks {
      at == chamber or after.marks[at] == mark
    }
}
