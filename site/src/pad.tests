import random { Rng }
import test_tabs { BrowserTab, css, open_tab }
import ./drops { Drops }
import ./helpers { ant_in, enter, note, notes_in, select }

with test_tabs

test "notes toggle, hide under a number, and come back when it's erased" {
  tab = open_tab("/")
  note(tab, 2, [5, 1, 3, 5])
  expect notes_in(tab, 2) == "13" and ant_in(tab, 2) == ""
  enter(tab, 2, 3)
  expect notes_in(tab, 2) == "" and ant_in(tab, 2) == "3"
  tab.click("Erase")
  expect notes_in(tab, 2) == "13"
  tab.click("Erase")
  expect notes_in(tab, 2) == ""
}

test "undo and redo skip presses that changed nothing" {
  tab = open_tab("/")
  tab.click("Erase")
  expect tab.is_disabled("Undo")
  for drops in [2, 4, 4] { enter(tab, 0, drops) }
  tab.click("Undo")
  expect ant_in(tab, 0) == "2"
  tab.click("Redo")
  expect ant_in(tab, 0) == "4" and tab.is_disabled("Redo")
}

test "restarting asks first, and can be undone" {
  tab = open_tab("/")
  enter(tab, 0, 5)
  tab.click("Restart")
  tab.press("3")
  tab.press("escape")
  expect ant_in(tab, 0) == "5"
  tab.click("Restart")
  tab.click("Clear the nest")
  expect ant_in(tab, 0) == ""
  tab.click("Undo")
  expect ant_in(tab, 0) == "5"
}

// The moves keep to chambers 0 and 1, so that they often meet. Clue 0 crosses only the first, and
// clue 1 only the second.
type Chamber = Int where 0 <= it <= 1

type Move =
  | write(Chamber, Drops)
  | pencil(Chamber, Drops)
  | erase(Chamber)
  | strike(Chamber, Int)
  | restart
  | undo
  | redo
  | reload
  | write_in_other_tab(nest: Int, chamber: Chamber, drops: Drops)

data PlainSheet {
  numbers: List<Drops?> = [none, none],
  notes: Set<(Int, Drops)> = Set(),
  struck: Set<(Int, Text)> = Set(),
}

fn PlainSheet.notes_in(self, chamber: Int) -> List<Text> {
  amounts.filter(drops => @notes.has((chamber, drops))).map(drops => "{drops}")
}

// Every version of the first nest that Undo and Redo can reach, and which of them is showing.
data PlainGame { versions: List<PlainSheet> = [PlainSheet {}], now: Int = 0 }

// Makes the move both on the page and in the model.
fn PlainGame.play(edit self, tab: BrowserTab, move: Move) {
  var sheet = copy @versions[@now]
  match move {
    :write(chamber, drops) => {
      enter(tab, chamber, drops)
      sheet.numbers[chamber] = drops
    }
    :pencil(chamber, drops) => {
      note(tab, chamber, [drops])
      is_new = sheet.notes.add((chamber, drops))
      if not is_new and sheet.numbers[chamber] is none {
        _ = sheet.notes.swap_remove((chamber, drops))
      }

      sheet.numbers[chamber] = none
    }
    :erase(chamber) => {
      select(tab, chamber)
      tab.click("Erase")
      if sheet.numbers[chamber].take() is none { sheet.notes.retain(it => it.0 != chamber) }
    }
    :strike(chamber, choice) => {
      select(tab, chamber)
      listed = tab.texts(css("#entry-{chamber} .combination"))
      if listed.is_empty() { return }
      text = listed[choice % listed.size]
      tab.click(css("#entry-{chamber} .combination", text: text))
      if not sheet.struck.add((chamber, text)) { _ = sheet.struck.swap_remove((chamber, text)) }
    }
    :restart => if sheet != PlainSheet {} {
      tab.click("Restart")
      tab.click("Clear the nest")
      sheet = PlainSheet {}
    }
    :undo => {
      tab.press("ctrl+z")
      @now = max(@now - 1, 0)
      return
    }
    :redo => {
      tab.press("ctrl+shift+z")
      @now = min(@now + 1, @versions.size - 1)
      return
    }
    :reload => {
      tab.reload()
      self = PlainGame { versions: [sheet] }
    }
    :write_in_other_tab(nest, chamber, drops) => {
      other = open_tab("/?nest={nest}")
      enter(other, chamber, drops)
      other.close()
      if nest != 1 or sheet.numbers[chamber] == drops { return }
      sheet.numbers[chamber] = drops
      self = PlainGame { versions: [sheet] }
    }
  }

  if sheet != @versions[@now] {
    @now += 1
    @versions.truncate(@now)
    @versions.push(sheet)
  }
}

fn PlainGame.compare(self, tab: BrowserTab) {
  sheet = @versions[@now]
  expect tab.is_enabled("Undo") == (@now > 0)
  expect tab.is_enabled("Redo") == (@now < @versions.size - 1)
  expect tab.is_enabled("Restart") == (sheet != PlainSheet {})
  for chamber, number in sheet.numbers {
    expect ant_in(tab, chamber) == (number.map(drops => "{drops}") else "")
    expect notes_in(tab, chamber)
      == if number is none { sheet.notes_in(chamber).join("") } else { "" }

    select(tab, chamber)
    listed = tab.texts(css("#entry-{chamber} .combination"))
    expect tab.texts(css("#entry-{chamber} .combination[aria-pressed=true]"))
      == listed.filter(text => sheet.struck.has((chamber, text)))
  }
}

fn any_move(edit rng: Rng) -> Move {
  match rng.below(18) {
    0..=1 => :write(rng.below(2), 1 + rng.below(6))
    2..=4 => :pencil(rng.below(2), 1 + rng.below(6))
    5..=6 => :erase(rng.below(2))
    7..=10 => :strike(rng.below(2), rng.below(12))
    11..=12 => :undo
    13 => :redo
    14 => :restart
    15 => :reload
    else => :write_in_other_tab(1 + rng.below(3), rng.below(2), 1 + rng.below(6))
  }
}

// A few long games cost far less than the 200 that generated parameters would ask for.
test "marks, strikes, undo, reloading and other tabs agree with a plain model" {
  set_time_limit(120s)
  var rng = random.new(each(1..=4)), model = PlainGame {}
  tab = open_tab("/")
  for _ in 0..60 {
    model.play(tab, any_move(edit rng))
    model.compare(tab)
  }
}
