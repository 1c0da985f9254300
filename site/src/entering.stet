// Entering a number, which rubs it out of the notes in its tunnels.
import ./drops { Drops }
import ./fitting { what_fits }
import ./nest { Nest }
import ./sheet { Sheet }

pub fn enter_number(nest: Nest, edit sheet: Sheet, chamber: Size, drops: Drops) {
  require chamber < sheet.marks.size == nest.chambers.size

  if sheet.marks[chamber].number == drops { return }
  sheet.marks[chamber].number = drops
  var marks = copy sheet.marks
  for other, mark in sheet.marks {
    if nest.has_tunnel_through(chamber, other) and has_stale_note(nest, sheet, other, drops) {
      marks[other].notes = mark.notes.minus(drops)
    }
  }

  sheet.marks = marks
}

// A number may repeat behind a six, so a note that still fits could be the chamber's true number.
fn has_stale_note(nest: Nest, sheet: Sheet, chamber: Size, drops: Drops) -> Bool {
  mark = sheet.marks[chamber]
  mark.number is none
    and mark.notes.has(drops)
    and mark.notes.count() > 1
    and not what_fits(nest, sheet, chamber).has(drops)
}
