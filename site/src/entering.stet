// Entering a number, which rubs it out of the notes in its tunnels.
import ./drops { Drops, full }
import ./fitting { fits, is_right, what_fits }
import ./nest { Clue, Nest }
import ./sheet { Sheet }

// The sheet with the number written in, and nothing yet rubbed out.
spec fn with_number(sheet: Sheet, chamber: Size, drops: Drops) -> Sheet {
  require chamber < sheet.marks.size

  var written = sheet
  written.marks[chamber].number = drops
  written
}

// Whether `other` should lose its note of `drops`, which has just been written in `chamber`.
spec fn loses_note(other: Size, nest: Nest, written: Sheet, chamber: Size, drops: Drops) -> Bool {
  mark = written.marks.get(other) else return false
  mark.number is none
    and (any clue in nest.clues { clue.chambers.has(chamber) and clue.chambers.has(other) })
    and (any kept: Drops { kept != drops and mark.notes.has(kept) })
    and not fits(drops, nest, written, other)
}

// Whether `after` has the number, has lost just the notes that it should, and is otherwise
// `before`.
pub spec fn is_entry(nest: Nest, before: Sheet, after: Sheet, chamber: Size, drops: Drops) -> Bool {
  require chamber < before.marks.size

  written = with_number(before, chamber, drops)
  after.strikes == before.strikes
    and after.marks.size == before.marks.size
    and every at, mark in before.marks {
      after.marks[at].number == (if at == chamber { some(drops) } else { mark.number })
        and after.marks[at].notes
          == if loses_note(at, nest, written, chamber, drops) {
            mark.notes.minus(drops)
          } else {
            mark.notes
          }
    }
}

pub fn enter_number(nest: Nest, edit sheet: Sheet, chamber: Size, drops: Drops) {
  require chamber < sheet.marks.size == nest.chambers.size
  claim is_entry(nest, old sheet, sheet, chamber, drops)

  // No true number is rubbed out if the player's marks are right, even if it took this number to
  // put them right.
  claim every answer: List<Drops> {
    if is_right(with_number(old sheet, chamber, drops), nest, answer) {
      is_right(sheet, nest, answer)
    }
  }

  // Even a slip adds no note, takes out no other number's, and leaves no chamber blank.
  claim every at, before in old sheet.marks {
    notes = sheet.marks[at].notes
    (notes == before.notes or notes == before.notes.minus(drops))
      and notes.is_empty() == before.notes.is_empty()
  }

  sheet.marks[chamber].number = drops
  prove identical(sheet, with_number(old sheet, chamber, drops))
  var marks = copy sheet.marks
  for other, mark in sheet.marks {
    invariant every at, before in sheet.marks {
      marks[at].notes
        == if at < other and loses_note(at, nest, sheet, chamber, drops) {
          before.notes.minus(drops)
        } else {
          before.notes
        }
    }

    if nest.has_tunnel_through(chamber, other) and has_stale_note(nest, sheet, other, drops) {
      marks[other].notes = mark.notes.minus(drops)
    }
  }

  sheet.marks = marks
}

// A number may repeat behind a six, so a note that still fits could be the chamber's true number.
fn has_stale_note(nest: Nest, sheet: Sheet, chamber: Size, drops: Drops) -> Bool {
  mark = sheet.marks[chamber]
  mark.number is none
    and mark.notes.has(drops)
    and mark.notes.count() > 1
    and not what_fits(nest, sheet, chamber).has(drops)
}

// A repeat never fits, and so is never spared, unless a six could stand in front of one of the two.
pub proof fn only_a_six_spares_a_repeat(
  nest: Nest,
  sheet: Sheet,
  clue: Clue,
  filled: Size,
  noted: Size,
  drops: Drops,
) {
  require sheet.marks.size == nest.chambers.size and nest.clues.has(clue)
  require filled != noted and max(filled, noted) < clue.chambers.size
  require sheet.marks[clue.chambers[filled]].number == drops
  require every depth in 0..max(filled, noted) {
    not sheet.marks[clue.chambers[depth]].options().has(full)
  }

  claim not fits(drops, nest, sheet, clue.chambers[noted])
}
