// Entering a number, making a note or erasing, whether it comes from the pad, a key or a hint.
import ./correcting { could_precede, is_taken_out, with_notes_back }
import ./drops { Drops }
import ./entering { enter_number, is_entry }
import ./nest { Nest }
import ./sheet { Sheet }

pub type MarkChange = enter(Drops) | note(Drops) | erase

// Any of the three may be a correction, so each starts with the notes that one would bring back.
// `previous` is the sheet that Undo would put back, if any.
pub fn change_mark(
  nest: Nest,
  previous: Sheet?,
  edit sheet: Sheet,
  chamber: Size,
  change: MarkChange,
) {
  require chamber < sheet.marks.size == nest.chambers.size and could_precede(previous, sheet)
  spec restored = with_notes_back(previous, old sheet, chamber)
  claim match change {
    :enter(drops) if old sheet.marks[chamber].number == drops => sheet == old sheet
    :enter(drops) => is_entry(nest, restored, sheet, chamber, drops)
    :note(_) | :erase => is_taken_out(previous, old sheet, sheet, chamber)
  }

  // Taking a number out uncovers all of the notes that were under it.
  claim if old sheet.marks[chamber].number is not none and change is not :enter(_) {
    hidden = restored.marks[chamber].notes
    sheet.marks[chamber].notes == if change is :note(drops) { hidden.plus(drops) } else { hidden }
  }

  // A slip costs no note, even if it corrects another slip. Correcting it will start from exactly
  // the notes that it started from.
  claim if change is :enter(_) and sheet != old sheet {
    every at, mark in with_notes_back(old sheet, sheet, chamber).marks {
      mark.notes == restored.marks[at].notes
    }
  }

  // A chamber's own number is no move, so it neither brings notes back nor rubs them out.
  if change is :enter(drops) and sheet.marks[chamber].number == drops { return }
  sheet = with_notes_back(previous, sheet, chamber)
  match change {
    :enter(drops) => enter_number(nest, edit sheet, chamber, drops)
    :note(drops) => sheet.marks[chamber].toggle_note(drops)
    :erase => sheet.marks[chamber].erase()
  }
}
