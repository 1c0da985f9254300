import test_tabs { BrowserTab, css, open_tab }
import ./helpers { ant_in, notes_in, selected_id }

with test_tabs

test "the arrows zigzag down a column, stop at the edge, and take the focus along" {
  tab = open_tab("/")
  steps = [("left", 0), ("down", 3), ("down", 5), ("down", 5), ("up", 3), ("right", 4), ("up", 1)]
  for (key, chamber) in steps {
    tab.press(key)
    expect selected_id(tab) == "chamber-{chamber}" and tab.is_focused(css(".chamber.selected"))
  }
}

test "left and right visit every chamber, and stop at the ends" {
  tab = open_tab("/")
  for (key, chambers) in [("right", [1, 2, 3, 4, 5, 6, 6]), ("left", [5, 4, 3, 2, 1, 0, 0])] {
    for chamber in chambers {
      tab.press(key)
      expect selected_id(tab) == "chamber-{chamber}"
    }
  }
}

test "digits write numbers, or notes after N" {
  tab = open_tab("/")
  for key in ["4", "7", "0", "ctrl+2"] { tab.press(key) }
  expect ant_in(tab, 0) == "4"
  for key in ["backspace", "n", "2", "6"] { tab.press(key) }
  expect notes_in(tab, 0) == "26"
  tab.press("ctrl+z")
  expect notes_in(tab, 0) == "2"
}

test "Shift with a digit writes a note" {
  tab = open_tab("/")
  tab.press("shift+3")
  expect notes_in(tab, 0) == "3"
}

test "a held digit doesn't make its note flicker" {
  tab = open_tab("/")
  tab.press("n")
  tab.key_down("3")
  tab.key_repeat("3")
  expect notes_in(tab, 0) == "3"
}

test "a held Backspace takes out the number, and leaves the notes under it" {
  tab = open_tab("/")
  for key in ["shift+1", "shift+3", "3"] { tab.press(key) }
  tab.key_down("backspace")
  tab.key_repeat("backspace")
  expect ant_in(tab, 0) == "" and notes_in(tab, 0) == "13"
}

fn every_chord() -> List<Text> {
  (commands + unlisted).map(it => it.keys.replace("mod", "control")) + ["enter", "space", "shift+@"]
}

// Leaves something for each key to do more than once.
fn game_under_way(browser: Str) -> BrowserTab {
  tab = open_tab("/?nest=8", browser: browser)
  for key in ["down", "down", "shift+1", "2", "3", "4", "5", "ctrl+z", "ctrl+z"] { tab.press(key) }
  tab
}

fn appearance(tab: BrowserTab) -> (Text, Text) {
  (tab.name_of(css(".chamber.selected")), tab.screen())
}

test "holding a key is the same as pressing it once, unless it moves, undoes or redoes" {
  set_time_limit(120s)
  chord = each(every_chord())
  parts = chord.split('+').list()
  key = parts[parts.size - 1]
  (held, pressed) = (game_under_way("held"), game_under_way("pressed"))
  for part in parts { held.key_down(part) }
  held.key_repeat(key)
  pressed.press(chord)
  if key is "left" | "right" | "up" | "down" | "z" | "y" { pressed.press(chord) }
  expect appearance(held) == appearance(pressed)
}

test "Enter lights each of a chamber's tunnels in turn" {
  tab = open_tab("/")
  tab.press("right")
  for total in ["10", "9", "", "10"] {
    tab.press("enter")
    expect tab.texts(css(".traced .trace")).join("") == total
  }
}

test "Enter on a clue lights that clue's tunnel" {
  tab = open_tab("/")
  tab.press_in("Clue 5 west", "enter")
  expect tab.texts(css(".traced .trace")) == ["5"] and selected_id(tab) == "chamber-6"
}

test "Space presses a chamber or a clue, but lights nothing while the focus is nowhere" {
  tab = open_tab("/")
  tab.press("space")
  expect lit_clues(tab).is_empty()
  tab.press_in(css("#chamber-0"), "space")
  expect lit_clues(tab) == ["7"]
  tab.press_in("Clue 5 west", "space")
  expect lit_clues(tab) == ["5"]
}

test "H takes the focus to the chamber that its hint is about" {
  tab = open_tab("/")
  for key in ["right", "h"] { tab.press(key) }
  expect selected_id(tab) == "chamber-6" and tab.is_focused(css("#chamber-6"))
}

test "any key that moves the selection takes the focus along" {
  set_time_limit(120s)
  tab = open_tab("/")
  tab.click(css(each("#chamber-3", "#clue-1")))
  before = selected_id(tab)
  tab.press(each(every_chord()))
  expect selected_id(tab) == before or tab.is_focused(css(".chamber.selected"))
}

fn lit_clues(tab: BrowserTab) -> List<Text> { tab.texts(css(".clue.traced")) }

test "Enter lights a tunnel on a newly opened page" {
  tab = open_tab("/")
  tab.press("enter")
  expect tab.name_of(css(".clue.traced")) == "Clue 7 southwest"
  tab.press("enter")
  expect lit_clues(tab) == ["9"]
}

test "Enter doesn't press a button that was clicked before a number, until it's reached by Tab" {
  tab = open_tab("/")
  tab.click("Erase")
  for key in ["4", "enter"] { tab.press(key) }
  expect ant_in(tab, 0) == "4" and tab.name_of(css(".clue.traced")) == "Clue 7 southwest"

  // The six numbers and Notes come first.
  for _ in 0..8 { tab.press("tab") }
  expect tab.is_focused("Erase")
  tab.press("enter")
  expect ant_in(tab, 0) == "" and lit_clues(tab) == ["7"]
}

test "wherever the focus was, Enter after any other key does what it does on the selected chamber" {
  set_time_limit(120s)
  focused = each("Erase", "Clue 5 west", "How to play")
  (tab, other) = (open_tab("/"), open_tab("/", browser: "other"))
  for chord in every_chord().filter(it => it is not "enter" | "space") + ["4", "shift+3"] {
    for either in [tab, other] { either.press_in(focused, chord) }
    tab.press("enter")
    other.press_in(css(".chamber.selected"), "enter")
    expect appearance(tab) == appearance(other)
  }
}

test "Enter presses a dialog's button, and lights nothing behind it" {
  tab = open_tab("/")
  tab.press("4")
  tab.click("Restart")
  tab.press_in("Clear the nest", "enter")
  expect ant_in(tab, 0) == "" and lit_clues(tab).is_empty()
}

// A page test can only press a US keyboard's keys, so other keyboards' events are made by hand.
fn meaning(key: Str, code: Str, shift: Bool = false, ctrl: Bool = false) -> Action? {
  action_for(KeyEvent { key, code, shift, ctrl })
}

test "a French keyboard goes by its letters, and types its digits with Shift" {
  expect meaning("a", "KeyQ") == :pencil_all and meaning("q", "KeyA") is none
  expect meaning("2", "Digit2", shift: true) == :write(2) and meaning("é", "Digit2") is none
}

test "on a Russian keyboard, the keys in the places of N, P, A and H work" {
  expect meaning("т", "KeyN") == :notes and meaning("3", "Digit3") == :write(3)
  expect meaning("з", "KeyP") == :pencil_in and meaning("ф", "KeyA") == :pencil_all
  expect meaning("р", "KeyH") == :hint
}

// The keys that a US keyboard has for its letters and digits, with their codes.
fn us_keys() -> List<(Text, Text)> {
  var found = List<(Text, Text)>()
  for letter in "abcdefghijklmnopqrstuvwxyz".chars {
    found.push(("{letter}", "Key{letter.upper_ascii()}"))
  }

  for digit in 0..=9 { found.push(("{digit}", "Digit{digit}")) }
  found
}

// Hindi and Thai keys type vowel signs, and one Arabic key types two letters.
test "a letter of any other alphabet does what the US key in its place does" {
  typed = each("т", "Т", "ν", "מ", "ى", "لا", "ն", "ნ", "\u{094b}", "\u{0e37}", "ภ", "ㅜ", "み")
  for (key, code) in us_keys() {
    for ctrl in [false, true] {
      expect meaning(typed, code, ctrl: ctrl) == meaning(key, code, ctrl: ctrl)
    }
  }

  expect meaning(typed, "Digit3", shift: true) == :note(3)
  expect meaning(typed, "KeyZ", shift: true, ctrl: true) == :redo
}

test "a Latin letter means the same in any place, and so does a key that types no letter" {
  for (_, code) in us_keys() {
    for (key, home) in us_keys() { expect meaning(key, code) == meaning(key, home) }
    for key in ["é", "ß", "ı", "š", "ư", "\u{301}", "µ", ";", "№", "€", "۳", "Dead", ""] {
      expect meaning(key, code) is none
    }
  }
}
