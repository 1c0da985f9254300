// The nest that's being played, and the player's marks in it.
import extra/undo { History }
import ./catalog { NestNumber, load }
import ./drops { Drops }
import ./nest { Clue }
import ./sheet { Sheet, Strike }

pub var number: NestNumber = 1
pub live puzzle = load(@number)
pub live nest = @puzzle.nest
pub var sheet = Sheet.blank(@nest.chambers.size)

pub var history = History<Sheet>.new()
pub var selected: Size = 0
pub var is_noting = false
pub var is_list_open = true

// The id of the clue whose tunnel is lit. The selected chamber is always in that tunnel.
pub var traced: Size? = none

pub fn select(chamber: Size) {
  @selected = chamber
  if @traced is some(id) and not @nest.clues[id].chambers.has(chamber) { @traced = none }
}

pub fn open_clue(clue: Clue) {
  @traced = clue.id
  @is_list_open = true
  if not clue.chambers.has(@selected) { @selected = clue.chambers[0] }
}

pub fn toggle_trace(clue: Clue) {
  if @traced == clue.id { @traced = none } else { open_clue(clue) }
}

pub fn toggle_list() { @is_list_open = not @is_list_open }

pub fn toggle_noting() { @is_noting = not @is_noting }

pub fn write(drops: Drops) {
  if @is_noting { note(drops) } else { fill(drops) }
}

fn fill(drops: Drops) {
  chamber = @selected
  change(it => it.marks[chamber].number = drops)
}

pub fn note(drops: Drops) {
  chamber = @selected
  change(it => it.marks[chamber].toggle_note(drops))
}

pub fn erase() {
  chamber = @selected
  change(it => it.marks[chamber].erase())
}

pub fn toggle_strike(strike: Strike) { change(it => it.toggle_strike(strike)) }

pub fn undo() { @history.undo(edit @sheet) }

pub fn redo() { @history.redo(edit @sheet) }

fn change(make_change: fn(edit Sheet)) { @history.change(edit @sheet, make_change) }
