import random { Rng }
import test_tabs { BrowserTab, css, open_tab }
import ./catalog { load }
import ./drops { Drops }
import ./fitting { plainly_fitting }
import ./helpers { ant_in, enter, note, notes_in, select }
import ./sheet { Mark, Sheet, Strike }

with test_tabs

test "notes toggle, hide under a number, and come back when it's erased" {
  tab = open_tab("/")
  note(tab, 2, [5, 1, 3, 5])
  expect notes_in(tab, 2) == "13" and ant_in(tab, 2) == ""
  enter(tab, 2, 3)
  expect notes_in(tab, 2) == "" and ant_in(tab, 2) == "3"
  tab.click("Erase")
  expect notes_in(tab, 2) == "13"
  tab.click("Erase")
  expect notes_in(tab, 2) == ""
}

test "undo and redo skip presses that changed nothing" {
  tab = open_tab("/")
  tab.click("Erase")
  expect tab.is_disabled("Undo")
  for drops in [2, 4, 4] { enter(tab, 0, drops) }
  tab.click("Undo")
  expect ant_in(tab, 0) == "2"
  tab.click("Redo")
  expect ant_in(tab, 0) == "4" and tab.is_disabled("Redo")
}

test "restarting asks first, and can be undone" {
  tab = open_tab("/")
  enter(tab, 0, 5)
  tab.click("Restart")
  tab.press("3")
  tab.press("escape")
  expect ant_in(tab, 0) == "5"
  tab.click("Restart")
  tab.click("Clear the nest")
  expect ant_in(tab, 0) == ""
  tab.click("Undo")
  expect ant_in(tab, 0) == "5"
}

// Apart from Pencil all, the moves keep to chambers 0 and 1, so that they often meet. Clue 0
// crosses only the first, and clue 1 only the second.
type Chamber = Int where 0 <= it <= 1

type Move =
  | write(Chamber, Drops)
  | pencil(Chamber, Drops)
  | pencil_in(Chamber)
  | pencil_all
  | erase(Chamber)
  | strike(Chamber, Int)
  | restart
  | undo
  | redo
  | reload
  | write_in_other_tab(nest: Int, chamber: Chamber, drops: Drops)

data PlainSheet {
  numbers: List<Drops?> = List.filled(7, none),
  notes: Set<(Int, Drops)> = Set(),
  struck: Set<(Int, Text)> = Set(),
}

fn PlainSheet.notes_in(self, chamber: Int) -> List<Text> {
  amounts.filter(drops => @notes.has((chamber, drops))).map(drops => "{drops}")
}

fn PlainSheet.fitting(self, chamber: Size) -> List<Drops> {
  var sheet = Sheet { marks: @numbers.map(number => Mark { number }) }
  for (at, drops) in @notes { sheet.marks[at].notes = sheet.marks[at].notes.plus(drops) }
  for (clue, text) in @struck {
    set = DropSet.of(amounts.filter(drops => text.contains("{drops}")))
    sheet.strikes.push(Strike { clue, set })
  }

  plainly_fitting(load(1).nest, sheet, chamber)
}

fn PlainSheet.pencil(edit self, chambers: [Size]) {
  found = chambers.map(chamber => @fitting(chamber))
  if found.any(it => it.is_empty()) { return }
  for i, chamber in chambers {
    @notes.retain(it => it.0 != chamber)
    for drops in found[i] { _ = @notes.add((chamber, drops)) }
  }
}

// A move that entered a number, and the notes that it rubbed out.
data PlainEntry { chamber: Chamber, rubbed: List<(Int, Drops)> }

fn PlainSheet.correct(edit self, chamber: Chamber, last_move: PlainEntry?) {
  if last_move is some(entry) and entry.chamber == chamber {
    for lost in entry.rubbed { _ = @notes.add(lost) }
  }
}

fn PlainSheet.write(edit self, chamber: Chamber, drops: Drops) -> PlainEntry {
  @numbers[chamber] = drops
  in_its_tunnels: List<Size> = if chamber == 0 { [1, 2, 3, 6] } else { [0, 3, 5] }
  stale = in_its_tunnels.filter(other => {
    @numbers[other] is none and @notes_in(other).size > 1 and not @fitting(other).has(drops)
  })

  var rubbed = List<(Int, Drops)>()
  for other in stale {
    if @notes.has((other, drops)) { rubbed.push((other, drops)) }
    _ = @notes.swap_remove((other, drops))
  }

  PlainEntry { chamber, rubbed }
}

// Every version of the first nest that Undo and Redo can reach, and which of them is showing.
// `entries` has the move that led to each, if that entered a number.
data PlainGame {
  versions: List<PlainSheet> = [PlainSheet {}],
  entries: List<PlainEntry?> = [none],
  now: Int = 0,
}

// Makes the move both on the page and in the model.
fn PlainGame.play(edit self, tab: BrowserTab, move: Move) {
  var sheet = copy @versions[@now]
  var entry: PlainEntry? = none
  match move {
    :write(chamber, drops) => {
      enter(tab, chamber, drops)
      if sheet.numbers[chamber] == drops { return }
      sheet.correct(chamber, @entries[@now])
      entry = sheet.write(chamber, drops)
    }
    :pencil(chamber, drops) => {
      note(tab, chamber, [drops])
      sheet.correct(chamber, @entries[@now])
      is_new = sheet.notes.add((chamber, drops))
      if not is_new and sheet.numbers[chamber] is none {
        _ = sheet.notes.swap_remove((chamber, drops))
      }

      sheet.numbers[chamber] = none
    }
    :pencil_in(chamber) => {
      select(tab, chamber)
      tab.click("Pencil in")
      if sheet.numbers[chamber] is none { sheet.pencil([chamber]) }
    }
    :pencil_all => {
      tab.click("Pencil all")
      chambers: List<Size> = [0, 1, 2, 3, 4, 5, 6]
      sheet.pencil(
        chambers.filter(it => sheet.numbers[it] is none and sheet.notes_in(it).is_empty())
      )
    }
    :erase(chamber) => {
      select(tab, chamber)
      tab.click("Erase")
      sheet.correct(chamber, @entries[@now])
      if sheet.numbers[chamber].take() is none { sheet.notes.retain(it => it.0 != chamber) }
    }
    :strike(chamber, choice) => {
      select(tab, chamber)
      listed = tab.texts(css("#entry-{chamber} .combination"))
      if listed.is_empty() { return }
      text = listed[choice % listed.size]
      tab.click(css("#entry-{chamber} .combination", text: text))
      if not sheet.struck.add((chamber, text)) { _ = sheet.struck.swap_remove((chamber, text)) }
    }
    :restart => if sheet != PlainSheet {} {
      tab.click("Restart")
      tab.click("Clear the nest")
      sheet = PlainSheet {}
    }
    :undo => {
      tab.press("ctrl+z")
      @now = max(@now - 1, 0)
      return
    }
    :redo => {
      tab.press("ctrl+shift+z")
      @now = min(@now + 1, @versions.size - 1)
      return
    }
    :reload => {
      tab.reload()
      self = PlainGame { versions: [sheet] }
    }
    :write_in_other_tab(nest, chamber, drops) => {
      other = open_tab("/?nest={nest}")
      enter(other, chamber, drops)
      other.close()
      if nest != 1 or sheet.numbers[chamber] == drops { return }
      _ = sheet.write(chamber, drops)
      self = PlainGame { versions: [sheet] }
    }
  }

  if sheet != @versions[@now] {
    @now += 1
    @versions.truncate(@now)
    @versions.push(sheet)
    @entries.truncate(@now)
    @entries.push(entry)
  }
}

fn PlainGame.compare(self, tab: BrowserTab) {
  sheet = @versions[@now]
  expect tab.is_enabled("Undo") == (@now > 0)
  expect tab.is_enabled("Redo") == (@now < @versions.size - 1)
  expect tab.is_enabled("Restart") == (sheet != PlainSheet {})
  for chamber, number in sheet.numbers {
    expect ant_in(tab, chamber) == (number.map(drops => "{drops}") else "")
    expect notes_in(tab, chamber)
      == if number is none { sheet.notes_in(chamber).join("") } else { "" }
  }

  for chamber in 0..=1 {
    select(tab, chamber)
    listed = tab.texts(css("#entry-{chamber} .combination"))
    expect tab.texts(css("#entry-{chamber} .combination[aria-pressed=true]"))
      == listed.filter(text => sheet.struck.has((chamber, text)))
  }
}

fn any_move(edit rng: Rng) -> Move {
  match rng.below(23) {
    0..=1 => :write(rng.below(2), 1 + rng.below(6))
    2..=4 => :pencil(rng.below(2), 1 + rng.below(6))
    5..=6 => :erase(rng.below(2))
    7..=10 => :strike(rng.below(2), rng.below(12))
    11..=12 => :undo
    13 => :redo
    14 => :restart
    15 => :reload
    16..=18 => :pencil_in(rng.below(2))
    19..=20 => :pencil_all
    else => :write_in_other_tab(1 + rng.below(3), rng.below(2), 1 + rng.below(6))
  }
}

// A few long games cost far less than the 200 that generated parameters would ask for.
test "marks, strikes, pencilling, undo, reloading and other tabs agree with a plain model" {
  set_time_limit(120s)
  var rng = random.new(each(1..=6)), model = PlainGame {}
  tab = open_tab("/")
  for _ in 0..60 {
    model.play(tab, any_move(edit rng))
    model.compare(tab)
  }
}

// Those games seldom correct a number, so these do little else.
test "corrections agree with the plain model, whatever comes between them and the entry" {
  set_time_limit(120s)
  var rng = random.new(each(1..=3)), model = PlainGame {}
  tab = open_tab("/")
  for _ in 0..8 {
    chamber = rng.below(2)
    var moves: List<Move> = [:restart, :pencil_all]
    for _ in 0..2 {
      moves.push(:write(chamber, 3 + rng.below(3)))
      if rng.below(2) == 0 { moves.push(any_move(edit rng)) }
      if rng.below(3) == 0 { moves.push(:undo) }
    }

    moves.push(if rng.below(2) == 0 { :erase(chamber) } else { :pencil(chamber, 4) })
    for move in moves { model.play(tab, move) }
    model.compare(tab)
  }
}
