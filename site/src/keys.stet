// The keyboard.
import browser
import unicode
import widgets/shortcuts { Command }
import ./cursor { Arrow, moved }
import ./drops { Drops }
import ./game
import ./moves
import ./selection
import ./switches

pub type Action =
  | move(Arrow)
  | write(Drops)
  | note(Drops)
  | notes
  | pencil_in
  | pencil_all
  | erase
  | undo
  | redo
  | hint

// These are the ones that the help lists.
pub const commands: List<Command<Action>> = [
  Command { id: Action.notes, label: "Switch between numbers and notes", keys: "n" },
  Command { id: Action.pencil_in, label: "Pencil in", keys: "p" },
  Command { id: Action.pencil_all, label: "Pencil all", keys: "a" },
  Command { id: Action.erase, label: "Erase", keys: "backspace" },
  Command { id: Action.hint, label: "Ask for a hint", keys: "h" },
  Command { id: Action.undo, label: "Undo", keys: "mod+z" },
  Command { id: Action.redo, label: "Redo", keys: "mod+shift+z" },
]

const unlisted: List<Command<Action>> = [
  Command { id: Action.move(:left), label: "Left", keys: "left" },
  Command { id: Action.move(:right), label: "Right", keys: "right" },
  Command { id: Action.move(:up), label: "Up", keys: "up" },
  Command { id: Action.move(:down), label: "Down", keys: "down" },
  Command { id: Action.erase, label: "Erase", keys: "delete" },
  Command { id: Action.redo, label: "Redo", keys: "mod+y" },
]

pub fn press(event: KeyEvent) {
  if action_for(event) is some(action) {
    if not event.repeat or repeats_while_held(action) { run(action) }
  } else if event.key == "Enter" and event.target_is_self and takes_as_press(event) {
    // Nothing has the focus, or Enter would be for that.
    selection.trace_next(game.nest)
  }
}

fn action_for(pressed: KeyEvent) -> Action? {
  event = KeyEvent { ..pressed, key: latin_key(pressed) }
  var listener = shortcuts.Listener()
  if listener.press(event, commands + unlisted) is some(action) { return action }
  if event.ctrl or event.meta or event.alt { return none }

  // The character is tried before the key, since some keyboards need Shift to type any digit.
  if read_drops(event.key) is some(drops) { return :write(drops) }
  if event.shift { :note(try read_drops(event.code.replace("Digit", ""))) } else { none }
}

// A key that types a letter of another alphabet goes by its place on a US keyboard.
fn latin_key(event: KeyEvent) -> Text {
  if not event.key.chars.list().any(is_non_latin_letter) { return event.key }
  if event.code.strip_prefix("Key") is some(letter) { return letter.lower_ascii() }
  if event.code.strip_prefix("Digit") is some(digit) and not event.shift { return digit }
  event.key
}

// Hindi and Thai write vowels as marks, so those count too.
fn is_non_latin_letter(typed: Char) -> Bool {
  (unicode.is_letter(typed) or unicode.mark_category(typed) is not none)
    and unicode.script(typed) is not :latin | :common | :inherited
}

fn repeats_while_held(action: Action) -> Bool { action is :move(_) | :undo | :redo }

// Enter and Space press a part of the drawing as they would a button, and don't scroll the page.
pub fn takes_as_press(event: KeyEvent) -> Bool {
  is_press = event.key == "Enter" or event.key == " "
  if is_press { event.prevent_default() }
  is_press and not event.repeat
}

fn read_drops(text: Str) -> Drops? { Drops.of(try text.to_int()) }

fn run(action: Action) {
  match action {
    :move(arrow) => selection.select(moved(game.nest.chambers, selection.chamber, arrow))
    :write(drops) => moves.write(drops)
    :note(drops) => moves.toggle_note(drops)
    :notes => switches.toggle_noting()
    :pencil_in => moves.pencil_in()
    :pencil_all => moves.pencil_all()
    :erase => moves.erase()
    :undo => moves.undo()
    :redo => moves.redo()
    :hint => moves.ask_for_hint()
  }

  // Each key takes the focus to the nest, so that Enter can't press a button that was clicked
  // earlier.
  if document.get_element_by_id("chamber-{selection.chamber}") is some(chamber) {
    chamber.focus(prevent_scroll: action is not :move(_))
  }
}
