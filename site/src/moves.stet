// What the player's presses do to the open nest. Each move takes the newest sheet once, changes it
// by the rules, and saves it.
import ./drops { Drops }
import ./game
import ./hints { find_hint }
import ./history { Way }
import ./marking { MarkChange, change_mark }
import ./messages
import ./nest { Clue }
import ./pencil { Refusal }
import ./selection
import ./sheet { Sheet, Strike }
import ./switches

pub fn write(drops: Drops) {
  mark_selected(if switches.is_noting { :note(drops) } else { :enter(drops) })
}

pub fn toggle_note(drops: Drops) { mark_selected(:note(drops)) }

pub fn erase() { mark_selected(:erase) }

fn mark_selected(change: MarkChange) {
  var sheet = game.newest_sheet()
  previous = history.previous(sheet)
  change_mark(game.nest, previous, edit sheet, selection.chamber, change)
  record_and_save(sheet)
}

pub fn toggle_strike(strike: Strike) {
  var sheet = game.newest_sheet()
  sheet.toggle_strike(strike)
  record_and_save(sheet)
}

pub fn clear() { record_and_save(Sheet.blank(game.newest_sheet().marks.size)) }

pub fn pencil_in() {
  var sheet = game.newest_sheet()
  refusal = pencil.pencil_in(game.nest, edit sheet, selection.chamber)
  if refusal is some(reason) { explain(reason) } else { record_and_save(sheet) }
}

pub fn pencil_all() {
  var sheet = game.newest_sheet()
  refusal = pencil.pencil_all(game.nest, edit sheet)
  if refusal is some(reason) { explain(reason) } else { record_and_save(sheet) }
}

fn explain(refusal: Refusal) {
  if refusal is :nothing_fits(chamber) { selection.select(chamber) }
  messages.show(:refusal(refusal))
}

// Asking is no move, so it goes by the sheet that's on the screen.
pub fn ask_for_hint() {
  if game.is_solved { return }
  hint = find_hint(game.puzzle, game.sheet) else return
  named: List<Clue> = if hint.advice is :deduce(step) { step.reasons } else { [] }
  selection.select_and_trace(hint.chamber, named)
  if hint.advice is :wrong_strike(strike) { selection.open_clue(game.nest.clues[strike.clue]) }
  messages.show(:hint(hint))
}

pub fn follow_hint() {
  var sheet = game.newest_sheet()

  // The hint has just gone if that brought another tab's move.
  some(:hint(hint)) = messages.shown else return
  previous = history.previous(sheet)
  hint.follow(game.nest, previous, edit sheet)
  record_and_save(sheet)
}

pub fn undo() { travel(:back) }

pub fn redo() { travel(:forward) }

fn travel(way: Way) {
  var sheet = game.newest_sheet()
  if history.step(way, edit sheet) { game.save(sheet) }
}

// A press that changes nothing is no move, and leaves the history and the messages alone.
fn record_and_save(changed: Sheet) {
  if changed == game.sheet { return }
  history.record(game.sheet)
  game.save(changed)
}
