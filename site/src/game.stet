// The nest that's open, and its sheet, which is kept in the browser's save. moves.stet changes it.
import router
import storage
import ./catalog { NestNumber, load }
import ./history
import ./messages
import ./progress { Progress }
import ./scrolling
import ./selection
import ./sheet { Sheet }

live saved = storage.slot("honeypot-tunnels", Progress {}, on.outside_change: hear_outside_save())

pub live progress = @saved.value

pub var nest_number: NestNumber = linked_nest_number() else @progress.last_played
pub live puzzle = load(@nest_number)
pub live nest = @puzzle.nest
pub live sheet = @progress.sheet(@nest_number, @nest.chambers.size)
pub live is_solved = @sheet.solves(@nest)

// The sheet that the history and the messages belong to.
var known_sheet = @sheet

fn linked_nest_number() -> NestNumber? { NestNumber.of(try router.query("nest")?.to_int()) }

pub fn open(chosen: NestNumber) {
  router.replace("?nest={chosen}")
  if chosen == @nest_number { return }
  @nest_number = chosen
  selection.reset()
  drop_history_and_messages()
  if @is_solved { scrolling.to_finish() }
}

// Undo would erase another tab's work, so the history goes when one changes this nest.
fn hear_outside_save() {
  if @sheet != @known_sheet { drop_history_and_messages() }
}

fn drop_history_and_messages() {
  history.clear()
  messages.dismiss()
  @known_sheet = @sheet
}

// A move saves the whole sheet, so it has to start from the newest one. A tab that was frozen may
// only hear of that here, so call this before reading the history or the messages.
pub fn newest_sheet() -> Sheet {
  @saved.read_again()
  @sheet
}

pub fn save(changed: Sheet) {
  was_solved = @is_solved
  messages.dismiss()
  @known_sheet = changed

  // The closure runs again if another tab saves meanwhile, so Stet doesn't let it read a var.
  (played_nest_number, played_nest) = (@nest_number, @nest)
  @saved.change(it => it.keep(played_nest_number, played_nest, changed))
  if @is_solved and not was_solved { scrolling.to_finish() }
}
