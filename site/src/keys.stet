// The keys that mean the same wherever the focus is. Enter and Space are in focus.stet.
import unicode
import widgets/shortcuts { Command }
import ./cursor { Arrow, moved }
import ./drops { Drops }
import ./focus
import ./game
import ./moves
import ./selection
import ./switches

pub type Action =
  | move(Arrow)
  | write(Drops)
  | note(Drops)
  | notes
  | pencil_in
  | pencil_all
  | erase
  | undo
  | redo
  | hint

// These are the ones that the help lists.
pub const commands: List<Command<Action>> = [
  Command { id: Action.notes, label: "Switch between numbers and notes", keys: "n" },
  Command { id: Action.pencil_in, label: "Pencil in", keys: "p" },
  Command { id: Action.pencil_all, label: "Pencil all", keys: "a" },
  Command { id: Action.erase, label: "Erase", keys: "backspace" },
  Command { id: Action.hint, label: "Ask for a hint", keys: "h" },
  Command { id: Action.undo, label: "Undo", keys: "mod+z" },
  Command { id: Action.redo, label: "Redo", keys: "mod+shift+z" },
]

const unlisted: List<Command<Action>> = [
  Command { id: Action.move(:left), label: "Left", keys: "left" },
  Command { id: Action.move(:right), label: "Right", keys: "right" },
  Command { id: Action.move(:up), label: "Up", keys: "up" },
  Command { id: Action.move(:down), label: "Down", keys: "down" },
  Command { id: Action.erase, label: "Erase", keys: "delete" },
  Command { id: Action.redo, label: "Redo", keys: "mod+y" },
]

pub fn press(event: KeyEvent) {
  action = action_for(event) else return
  if event.repeat and not repeats_while_held(action) { return }
  run(action)
  focus.move_to_selection(scrolls: action is :move(_))
}

fn action_for(pressed: KeyEvent) -> Action? {
  event = KeyEvent { ..pressed, key: latin_key(pressed) }
  var listener = shortcuts.Listener()
  if listener.press(event, commands + unlisted) is some(action) { return action }
  if event.ctrl or event.meta or event.alt { return none }

  // The character is tried before the key, since some keyboards need Shift to type any digit.
  if read_drops(event.key) is some(drops) { return :write(drops) }
  if event.shift { :note(try read_drops(event.code.replace("Digit", ""))) } else { none }
}

// A key that types a letter of another alphabet goes by its place on a US keyboard.
fn latin_key(event: KeyEvent) -> Text {
  if not event.key.chars.list().any(is_non_latin_letter) { return event.key }
  if event.code.strip_prefix("Key") is some(letter) { return letter.lower_ascii() }
  if event.code.strip_prefix("Digit") is some(digit) and not event.shift { return digit }
  event.key
}

// Hindi and Thai write vowels as marks, so those count too.
fn is_non_latin_letter(typed: Char) -> Bool {
  (unicode.is_letter(typed) or unicode.mark_category(typed) is not none)
    and unicode.script(typed) is not :latin | :common | :inherited
}

fn repeats_while_held(action: Action) -> Bool { action is :move(_) | :undo | :redo }

fn read_drops(text: Str) -> Drops? { Drops.of(try text.to_int()) }

fn run(action: Action) {
  match action {
    :move(arrow) => selection.select(moved(game.nest.chambers, selection.chamber, arrow))
    :write(drops) => moves.write(drops)
    :note(drops) => moves.toggle_note(drops)
    :notes => switches.toggle_noting()
    :pencil_in => moves.pencil_in()
    :pencil_all => moves.pencil_all()
    :erase => moves.erase()
    :undo => moves.undo()
    :redo => moves.redo()
    :hint => moves.ask_for_hint()
  }
}
