// The open nest's earlier and later sheets, for Undo and Redo.
import extra/undo { History }
import ./sheet { Sheet }

pub type Way = back | forward

var sheets = History<Sheet>.new()

pub live can_undo = @sheets.can_undo()
pub live can_redo = @sheets.can_redo()

pub fn record(before: Sheet) { @sheets.record(before) }

pub fn clear() { @sheets.clear() }

// Returns false, and does nothing, if there's no sheet that way.
pub fn step(way: Way, edit sheet: Sheet) -> Bool {
  match way {
    :back => @sheets.undo(edit sheet)
    :forward => @sheets.redo(edit sheet)
  }
}

// The sheet that Undo would put back, if any. A History only shows that by going there and back.
pub fn previous(present: Sheet) -> Sheet? {
  var visited = copy present
  if not @sheets.undo(edit visited) { return none }
  found = copy visited
  @sheets.redo(edit visited)
  found
}
