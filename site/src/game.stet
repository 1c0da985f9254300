// The nest that's being played, and the player's marks in it.
import router
import storage
import extra/undo { History }
import ./catalog { NestNumber, load }
import ./drops { Drops }
import ./hints { find_hint }
import ./marking { MarkChange, change_mark }
import ./messages
import ./nest { Clue }
import ./pencil { Refusal }
import ./progress { Progress }
import ./scrolling
import ./selection
import ./sheet { Sheet, Strike }
import ./switches

live saved = storage.slot("honeypot-tunnels", Progress {}, on.outside_change: hear_outside_save())

pub live progress = @saved.value

pub var nest_number: NestNumber = linked_nest_number() else @progress.last_played
pub live puzzle = load(@nest_number)
pub live nest = @puzzle.nest
pub live sheet = @progress.sheet(@nest_number, @nest.chambers.size)
pub live is_solved = @sheet.solves(@nest)

pub var history = History<Sheet>.new()

// The sheet that the history and the messages belong to.
var known_sheet = @sheet

fn linked_nest_number() -> NestNumber? { NestNumber.of(try router.query("nest")?.to_int()) }

pub fn open(chosen: NestNumber) {
  router.replace("?nest={chosen}")
  if chosen == @nest_number { return }
  @nest_number = chosen
  selection.reset()
  drop_history_and_messages()
  if @is_solved { scrolling.to_finish() }
}

// Undo would erase another tab's work, so the history goes when one changes this nest.
fn hear_outside_save() {
  if @sheet != @known_sheet { drop_history_and_messages() }
}

fn drop_history_and_messages() {
  @history.clear()
  messages.dismiss()
  @known_sheet = @sheet
}

pub fn write(drops: Drops) {
  mark_selected(if switches.is_noting { :note(drops) } else { :enter(drops) })
}

pub fn toggle_note(drops: Drops) { mark_selected(:note(drops)) }

pub fn erase() { mark_selected(:erase) }

fn mark_selected(mark_change: MarkChange) {
  (played_nest, previous, chamber) = (@nest, previous_sheet(), selection.chamber)
  change(it => change_mark(played_nest, previous, edit it, chamber, mark_change))
}

pub fn toggle_strike(strike: Strike) { change(it => it.toggle_strike(strike)) }

pub fn clear() { change(it => it = Sheet.blank(it.marks.size)) }

pub fn pencil_in() {
  (played_nest, chamber) = (@nest, selection.chamber)
  press_pencil(it => pencil.pencil_in(played_nest, edit it, chamber))
}

pub fn pencil_all() {
  played_nest = @nest
  press_pencil(it => pencil.pencil_all(played_nest, edit it))
}

fn press_pencil(press: fn(edit Sheet) -> Refusal?) {
  var outcome: Refusal? = none
  change(it => outcome = press(edit it))
  refusal = outcome else return
  if refusal is :nothing_fits(chamber) { selection.select(chamber) }
  messages.show(:refusal(refusal))
}

pub fn ask_for_hint() {
  if @is_solved { return }
  found = find_hint(@puzzle, @sheet) else return
  named: List<Clue> = if found.advice is :deduce(step) { step.reasons } else { [] }
  selection.select_and_trace(found.chamber, named)
  if found.advice is :wrong_strike(strike) { selection.open_clue(@nest.clues[strike.clue]) }
  messages.show(:hint(found))
}

pub fn follow_hint() {
  catch_up()
  some(:hint(taken)) = messages.shown else return
  (played_nest, previous) = (@nest, previous_sheet())
  change(it => taken.follow(played_nest, previous, edit it))
}

// The sheet that Undo would put back, if any. A history only shows that by going there and back.
fn previous_sheet() -> Sheet? {
  catch_up()
  var visited = copy @sheet
  if not @history.undo(edit visited) { return none }
  previous = copy visited
  @history.redo(edit visited)
  previous
}

pub fn undo() {
  catch_up()
  var changed = copy @sheet
  if @history.undo(edit changed) { save(changed) }
}

pub fn redo() {
  catch_up()
  var changed = copy @sheet
  if @history.redo(edit changed) { save(changed) }
}

fn change(make_change: fn(edit Sheet)) {
  catch_up()
  var changed = copy @sheet
  @history.change(edit changed, make_change)
  if changed != @sheet { save(changed) }
}

// A move saves the whole sheet, so it has to start from the newest one. A tab that was frozen may
// not have heard of that.
fn catch_up() { @saved.read_again() }

fn save(changed: Sheet) {
  messages.dismiss()
  @known_sheet = changed
  (played_number, played_nest, was_solved) = (@nest_number, @nest, @is_solved)
  @saved.change(it => it.keep(played_number, played_nest, changed))
  if @is_solved and not was_solved { scrolling.to_finish() }
}
