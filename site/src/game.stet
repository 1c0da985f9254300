// The nest that's being played, and the player's marks in it.
import ./catalog { NestNumber, load }
import ./drops { Drops }
import ./sheet { Sheet }

pub var number: NestNumber = 1
pub live puzzle = load(@number)
pub live nest = @puzzle.nest
pub var sheet = Sheet.blank(@nest.chambers.size)

pub var selected: Size = 0

pub fn select(chamber: Size) { @selected = chamber }

pub fn fill(drops: Drops) { @sheet.marks[@selected].number = drops }

pub fn erase() { @sheet.marks[@selected].erase() }
