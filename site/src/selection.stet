// The selected chamber, and the tunnels that are lit through it.
import ./messages
import ./nest { Clue, Nest }
import ./switches

pub var chamber: Size = 0

// The clues whose tunnels are lit. Only a hint lights several. They all cross the selected chamber.
pub var traced: List<Clue> = []

pub fn reset() {
  @chamber = 0
  @traced = []
}

pub fn select(chosen: Size) {
  if chosen != @chamber { messages.dismiss() }
  @chamber = chosen
  @traced.retain(clue => clue.chambers.has(chosen))
}

// `clues` have to cross the chamber.
pub fn select_and_trace(chosen: Size, clues: [Clue]) {
  select(chosen)
  @traced = clues
}

pub fn open_clue(clue: Clue) {
  @traced = [clue]
  switches.open_list()
  if not clue.chambers.has(@chamber) { select(clue.chambers[0]) }
}

pub fn toggle_trace(clue: Clue) {
  if @traced.has(clue) { @traced.retain(other => other != clue) } else { open_clue(clue) }
}

// Steps through the clues that cross the selected chamber, and then lights none.
pub fn trace_next(nest: Nest) {
  current = @traced.first()?.id else -1
  @traced = nest.clues_through(@chamber).filter(clue => clue.id > current)
  @traced.truncate(1)
}
