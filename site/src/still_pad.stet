// Keeps the nest and the pad still under the player's finger, as the lists below them change.
//
// A browser scrolls back when a page shrinks at its foot. So `Page` in app.stet calls `hold` at
// each click and key, and makes itself at least `held` pixels taller than the window.
// site/still_pad.css has the styles that go with that, and scrolling.tests has the tests.
import browser

// How far the page was scrolled at the last press.
pub var held = 0.0

pub fn hold() { @held = window.scroll_y }
