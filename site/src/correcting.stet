// Writing in a chamber, which first brings back the notes that its number has just rubbed out.
//
// `previous` is the sheet that Undo would put back, or the present one if there's nothing to undo.
import ./drops { Drops }
import ./entering { enter_number, is_entry }
import ./nest { Nest }
import ./sheet { Sheet }

pub type Stroke = number(Drops) | note(Drops) | erase

// Only an entry writes a number, and it takes out no other number's notes. So the two sheets show
// whether the last move entered this chamber's number, and what that rubbed out.
pub fn with_notes_back(previous: Sheet, sheet: Sheet, chamber: Size) -> Sheet {
  require chamber < sheet.marks.size == previous.marks.size
  claim result.strikes == sheet.strikes and result.marks.size == sheet.marks.size
  claim every at, mark in sheet.marks { result.marks[at].number == mark.number }
  claim every at, mark in sheet.marks {
    every drops: Drops {
      is_just_entered =
        sheet.marks[chamber].number == drops and previous.marks[chamber].number != drops
      result.marks[at].notes.has(drops)
        == (mark.notes.has(drops) or (is_just_entered and previous.marks[at].notes.has(drops)))
    }
  }

  drops = sheet.marks[chamber].number else return sheet
  if previous.marks[chamber].number == drops { return sheet }
  var restored = copy sheet
  for at, mark in sheet.marks {
    if previous.marks[at].notes.has(drops) { restored.marks[at].notes = mark.notes.plus(drops) }
  }

  restored
}

// Whether the number is out, the notes are back, and the other chambers are otherwise as they were.
pub spec fn is_taken_out(previous: Sheet, before: Sheet, after: Sheet, chamber: Size) -> Bool {
  require chamber < before.marks.size == previous.marks.size

  after.strikes == before.strikes
    and after.marks.size == before.marks.size
    and after.marks[chamber].number is none
    and every at, mark in with_notes_back(previous, before, chamber).marks {
      at == chamber or after.marks[at] == mark
    }
}

pub fn write_in(nest: Nest, previous: Sheet, edit sheet: Sheet, chamber: Size, stroke: Stroke) {
  require chamber < sheet.marks.size == nest.chambers.size
    and previous.marks.size == sheet.marks.size
  spec restored = with_notes_back(previous, old sheet, chamber)
  claim match stroke {
    :number(drops) if old sheet.marks[chamber].number == drops => sheet == old sheet
    :number(drops) => is_entry(nest, restored, sheet, chamber, drops)
    :note(_) | :erase => is_taken_out(previous, old sheet, sheet, chamber)
  }

  // Taking a number out uncovers all of the notes that were under it.
  claim if old sheet.marks[chamber].number is not none and stroke is not :number(_) {
    hidden = restored.marks[chamber].notes
    sheet.marks[chamber].notes == if stroke is :note(drops) { hidden.plus(drops) } else { hidden }
  }

  // A slip costs no note, even if it corrects another slip. Correcting it will start from exactly
  // the notes that it started from.
  claim if stroke is :number(_) and sheet != old sheet {
    every at, mark in with_notes_back(old sheet, sheet, chamber).marks {
      mark.notes == restored.marks[at].notes
    }
  }

  if stroke is :number(drops) and sheet.marks[chamber].number == drops { return }
  sheet = with_notes_back(previous, sheet, chamber)
  match stroke {
    :number(drops) => enter_number(nest, edit sheet, chamber, drops)
    :note(drops) => sheet.marks[chamber].toggle_note(drops)
    :erase => sheet.marks[chamber].erase()
  }
}
