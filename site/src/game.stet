// The nest that's being played, and the player's marks in it.
import extra/undo { History }
import ./catalog { NestNumber, load }
import ./drops { Drops }
import ./sheet { Sheet }

pub var number: NestNumber = 1
pub live puzzle = load(@number)
pub live nest = @puzzle.nest
pub var sheet = Sheet.blank(@nest.chambers.size)

pub var history = History<Sheet>.new()
pub var selected: Size = 0
pub var is_noting = false

pub fn select(chamber: Size) { @selected = chamber }

pub fn toggle_noting() { @is_noting = not @is_noting }

pub fn write(drops: Drops) {
  if @is_noting { note(drops) } else { fill(drops) }
}

fn fill(drops: Drops) {
  chamber = @selected
  change(it => it.marks[chamber].number = drops)
}

pub fn note(drops: Drops) {
  chamber = @selected
  change(it => it.marks[chamber].toggle_note(drops))
}

pub fn erase() {
  chamber = @selected
  change(it => it.marks[chamber].erase())
}

pub fn undo() { @history.undo(edit @sheet) }

pub fn redo() { @history.redo(edit @sheet) }

fn change(make_change: fn(edit Sheet)) { @history.change(edit @sheet, make_change) }
