// Plays long games both on the page and in the model of plain_game.tests, and compares the two.
//
// Apart from Pencil all, the moves keep to chambers 0 and 1 and clues 0 and 1, so that they often
// meet. Selecting chamber 0 shows clue 0's list, and selecting chamber 1 shows clue 1's.
import random { Rng }
import test_tabs { BrowserTab, css, open_tab }
import ./drops { Drops }
import ./helpers { ant_in, enter, note, notes_in, select }
import ./plain_game { Move, PlainGame }

with test_tabs

fn play(tab: BrowserTab, edit model: PlainGame, move: Move) {
  // Its button is disabled while the nest is blank.
  if move == :restart and not model.can_restart() { return }
  make_on_page(tab, move)
  model.make(move)
}

fn make_on_page(tab: BrowserTab, move: Move) {
  match move {
    :enter(chamber, drops) => enter(tab, chamber, drops)
    :note(chamber, drops) => note(tab, chamber, [drops])
    :erase(chamber) => click_for(tab, chamber, "Erase")
    :pencil_in(chamber) => click_for(tab, chamber, "Pencil in")
    :pencil_all => tab.click("Pencil all")
    :strike(clue, choice) => strike_by_place(tab, clue, choice)
    :restart => for button in ["Restart", "Clear the nest"] { tab.click(button) }
    :undo => tab.press("ctrl+z")
    :redo => tab.press("ctrl+shift+z")
    :reload => tab.reload()
    :enter_in_other_tab(nest, chamber, drops) => {
      other = open_tab("/?nest={nest}")
      enter(other, chamber, drops)
      other.close()
    }
  }
}

fn click_for(tab: BrowserTab, chamber: Size, button: Str) {
  select(tab, chamber)
  tab.click(button)
}

fn strike_by_place(tab: BrowserTab, clue: Size, choice: Int) {
  select(tab, clue)
  listed = tab.texts(css("#clue-row-{clue} .combination"))
  if listed.is_empty() { return }
  tab.click(css("#clue-row-{clue} .combination", text: listed[choice % listed.size]))
}

fn digits(amounts: [Drops], separator: Str) -> Text {
  amounts.map(drops => "{drops}").join(separator)
}

fn compare(tab: BrowserTab, model: PlainGame) {
  sheet = model.sheet()
  expect tab.is_enabled("Undo") == model.can_undo()
  expect tab.is_enabled("Redo") == model.can_redo()
  expect tab.is_enabled("Restart") == model.can_restart()
  for chamber, number in sheet.numbers {
    expect ant_in(tab, chamber) == (number.map(drops => "{drops}") else "")
    expect notes_in(tab, chamber)
      == if number is none { digits(sheet.notes_in(chamber), "") } else { "" }
  }

  for clue in 0..=1 {
    select(tab, clue)
    listed = sheet.listed(clue)
    struck = listed.filter(set => sheet.struck.has((clue, set)))
    expect tab.texts(css("#clue-row-{clue} .combination")) == listed.map(set => digits(set, " "))
    expect tab.texts(css("#clue-row-{clue} .combination[aria-pressed=true]"))
      == struck.map(set => digits(set, " "))
  }
}

fn any_move(edit rng: Rng) -> Move {
  match rng.below(23) {
    0..=1 => :enter(rng.below(2), 1 + rng.below(6))
    2..=4 => :note(rng.below(2), 1 + rng.below(6))
    5..=6 => :erase(rng.below(2))
    7..=10 => :strike(rng.below(2), rng.below(12))
    11..=12 => :undo
    13 => :redo
    14 => :restart
    15 => :reload
    16..=18 => :pencil_in(rng.below(2))
    19..=20 => :pencil_all
    else => :enter_in_other_tab(1 + rng.below(3), rng.below(2), 1 + rng.below(6))
  }
}

// A few long games cost far less than the 200 that generated parameters would ask for.
test "marks, strikes, pencilling, undo, reloading and other tabs agree with a plain model" {
  set_time_limit(120s)
  var rng = random.new(each(1..=6)), model = PlainGame()
  tab = open_tab("/")
  for _ in 0..60 {
    play(tab, edit model, any_move(edit rng))
    compare(tab, model)
  }
}

// Those games seldom correct a number, so these do little else.
test "corrections agree with the plain model, whatever comes between them and the entry" {
  set_time_limit(120s)
  var rng = random.new(each(1..=3)), model = PlainGame()
  tab = open_tab("/")
  for _ in 0..8 {
    chamber = rng.below(2)
    var moves: List<Move> = [:restart, :pencil_all]
    for _ in 0..2 {
      moves.push(:enter(chamber, 3 + rng.below(3)))
      if rng.below(2) == 0 { moves.push(any_move(edit rng)) }
      if rng.below(3) == 0 { moves.push(:undo) }
    }

    moves.push(if rng.below(2) == 0 { :erase(chamber) } else { :note(chamber, 4) })
    for move in moves { play(tab, edit model, move) }
    compare(tab, model)
  }
}
