// What Enter and Space do, which depends on where the keyboard's focus is.
import browser
import ./game
import ./nest { Clue }
import ./selection

// The browser presses a button that has the focus. These are the places that it leaves to the page.
pub type Focus = nowhere | chamber | clue(Clue)

// With the focus nowhere, Space is left to scroll the page.
table is_press(key: Str, focus: Focus) -> Bool {
  "Enter" | _                    => true
  " "     | :chamber or :clue(_) => true
  _       | _                    => false
}

pub fn press(event: KeyEvent, focus: Focus) {
  if not is_press(event.key, focus) { return }

  // A key that's held down presses only once, but mustn't go on to scroll the page.
  event.prevent_default()
  if event.repeat { return }
  match focus {
    :nowhere | :chamber => selection.trace_next(game.nest)
    :clue(clue) => selection.open_clue(clue)
  }
}

// Each key in keys.stet ends with this, so that Enter can't press a button that was clicked
// earlier.
pub fn move_to_selection(scrolls: Bool) {
  if document.get_element_by_id("chamber-{selection.chamber}") is some(chamber) {
    chamber.focus(prevent_scroll: not scrolls)
  }
}
