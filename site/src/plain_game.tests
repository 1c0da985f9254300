// A plain model of playing the first nest, written from README.md's rules. long_games.tests
// compares the page with it.
import ./catalog { load }
import ./drops { DropSet, Drops, amounts }
import ./plain_fitting { plainly_fitting, plainly_listed }
import ./sheet { Mark, Sheet, Strike }

// The chambers of each tunnel, read by hand from the drawing in helpers.tests.
const tunnels: List<List<Size>> = [
  [0, 2],     // 7 southwest
  [1, 3, 5],  // 10 southwest
  [0, 1],     // 9 east
  [4, 6],     // 9 southwest
  [6, 5],     // 5 west
  [6, 4],     // 9 northeast
  [6, 3, 0],  // 10 northwest
]

const chambers: List<Size> = [0, 1, 2, 3, 4, 5, 6]

pub type Move =
  | enter(chamber: Size, drops: Drops)
  | note(chamber: Size, drops: Drops)
  | erase(chamber: Size)
  | pencil_in(chamber: Size)
  | pencil_all
  | strike(clue: Size, choice: Int)
  | restart
  | undo
  | redo
  | reload
  | enter_in_other_tab(nest: Int, chamber: Size, drops: Drops)

// `notes` pairs a chamber with a number, and `struck` pairs a clue with a combination.
pub data PlainSheet {
  numbers: List<Drops?> = List.filled(7, none),
  notes: Set<(Size, Drops)> = Set(),
  struck: Set<(Size, List<Drops>)> = Set(),
}

pub fn PlainSheet.notes_in(self, chamber: Size) -> List<Drops> {
  amounts.filter(drops => @notes.has((chamber, drops)))
}

fn PlainSheet.to_sheet(self) -> Sheet {
  var sheet = Sheet { marks: @numbers.map(number => Mark { number }) }
  for chamber in chambers { sheet.marks[chamber].notes = DropSet.of(@notes_in(chamber)) }
  for (clue, set) in @struck { sheet.strikes.push(Strike { clue, set: DropSet.of(set) }) }
  sheet
}

fn PlainSheet.fitting(self, chamber: Size) -> List<Drops> {
  plainly_fitting(load(1).nest, @to_sheet(), chamber)
}

pub fn PlainSheet.listed(self, clue: Size) -> List<List<Drops>> {
  plainly_listed(load(1).nest.clues[clue], @to_sheet())
}

// A number's entry, with the notes that it rubbed out.
data PlainEntry { chamber: Size, rubbed: List<(Size, Drops)> }

fn PlainSheet.enter(edit self, chamber: Size, drops: Drops) -> PlainEntry {
  @numbers[chamber] = drops
  stale = chambers.filter(other => {
    tunnels.any(tunnel => tunnel.has(chamber) and tunnel.has(other))
      and @numbers[other] is none
      and @notes.has((other, drops))
      and @notes_in(other).size > 1
      and not @fitting(other).has(drops)
  })

  rubbed = stale.map(other => (other, drops))
  @notes.retain(note => not rubbed.has(note))
  PlainEntry { chamber, rubbed }
}

fn PlainSheet.note(edit self, chamber: Size, drops: Drops) {
  was_showing = @numbers[chamber] is none and @notes.has((chamber, drops))
  if was_showing {
    _ = @notes.swap_remove((chamber, drops))
  } else {
    _ = @notes.add((chamber, drops))
  }

  @numbers[chamber] = none
}

fn PlainSheet.erase(edit self, chamber: Size) {
  if @numbers[chamber].take() is none { @notes.retain(note => note.0 != chamber) }
}

fn PlainSheet.pencil_in(edit self, chamber: Size) {
  if @numbers[chamber] is none { @pencil([chamber]) }
}

fn PlainSheet.pencil_all(edit self) {
  @pencil(chambers.filter(it => @numbers[it] is none and @notes_in(it).is_empty()))
}

fn PlainSheet.pencil(edit self, chosen: [Size]) {
  found = chosen.map(chamber => @fitting(chamber))
  if found.any(it => it.is_empty()) { return }
  for i, chamber in chosen {
    @notes.retain(note => note.0 != chamber)
    for drops in found[i] { _ = @notes.add((chamber, drops)) }
  }
}

// `choice` counts along the clue's list, and starts again at its end.
fn PlainSheet.strike(edit self, clue: Size, choice: Int) {
  listed = @listed(clue)
  if listed.is_empty() { return }
  strike = (clue, listed[choice % listed.size])
  if not @struck.add(strike) { _ = @struck.swap_remove(strike) }
}

// A sheet, and the entry that led to it, if one did.
data Version { sheet: PlainSheet = PlainSheet {}, entry: PlainEntry? = none }

// Every version that Undo and Redo can reach, and which of them is showing.
pub type PlainGame { versions: List<Version>, now: Int = 0 }

pub fn PlainGame.new(sheet: PlainSheet = PlainSheet {}) -> PlainGame {
  PlainGame { versions: [Version { sheet }] }
}

pub fn PlainGame.sheet(self) -> PlainSheet { @versions[@now].sheet }
pub fn PlainGame.can_undo(self) -> Bool { @now > 0 }
pub fn PlainGame.can_redo(self) -> Bool { @now < @versions.size - 1 }
pub fn PlainGame.can_restart(self) -> Bool { @sheet() != PlainSheet {} }

pub fn PlainGame.make(edit self, move: Move) {
  match move {
    :enter(chamber, drops) => @enter(chamber, drops)
    :note(chamber, drops) => @change(@corrected(chamber), it => it.note(chamber, drops))
    :erase(chamber) => @change(@corrected(chamber), it => it.erase(chamber))
    :pencil_in(chamber) => @change(@sheet(), it => it.pencil_in(chamber))
    :pencil_all => @change(@sheet(), it => it.pencil_all())
    :strike(clue, choice) => @change(@sheet(), it => it.strike(clue, choice))
    :restart => @record(Version {})
    :undo => if @can_undo() { @now -= 1 }
    :redo => if @can_redo() { @now += 1 }
    :reload => self = PlainGame(sheet: @sheet())
    :enter_in_other_tab(nest, chamber, drops) => if nest == 1 {
      @enter_in_other_tab(chamber, drops)
    }
  }
}

// The sheet with the notes back that the last move rubbed out, if that was this chamber's entry.
fn PlainGame.corrected(self, chamber: Size) -> PlainSheet {
  var sheet = @sheet()
  if @versions[@now].entry is some(entry) and entry.chamber == chamber {
    for note in entry.rubbed { _ = sheet.notes.add(note) }
  }

  sheet
}

fn PlainGame.enter(edit self, chamber: Size, drops: Drops) {
  if @sheet().numbers[chamber] == drops { return }
  var sheet = @corrected(chamber)
  entry = sheet.enter(chamber, drops)
  @record(Version { sheet, entry })
}

// That tab has no history, so it corrects nothing, and its move ends this tab's history.
fn PlainGame.enter_in_other_tab(edit self, chamber: Size, drops: Drops) {
  var other = PlainGame(sheet: @sheet())
  other.enter(chamber, drops)
  if other.sheet() != @sheet() { self = PlainGame(sheet: other.sheet()) }
}

fn PlainGame.change(edit self, take sheet: PlainSheet, make_change: fn(edit PlainSheet)) {
  make_change(edit sheet)
  @record(Version { sheet })
}

// A press that changes nothing is no move.
fn PlainGame.record(edit self, take version: Version) {
  if version.sheet == @sheet() { return }
  @now += 1
  @versions.truncate(@now)
  @versions.push(version)
}
