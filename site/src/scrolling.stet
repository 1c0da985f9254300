// Keeps the page from scrolling under the player's finger.
import browser

// How far the page was scrolled at the last press. The page stays long enough for that, since a
// browser would scroll back if the lists shrank at its foot.
pub var held = 0.0

pub fn hold() { @held = window.scroll_y }
