// Scrolls to a hint, a refusal or the finish. At other times, still_pad.stet keeps the page still.
import browser

pub fn to_hint(chamber: Size) { bring_into_view(".hint", chamber: chamber) }

pub fn to_refusal() { bring_into_view(".refusal") }

pub fn to_finish() { bring_into_view(".finish") }

// Only an upright screen has room for a card and a chamber that's above it.
action bring_into_view(card: Text, chamber: Size? = none) {
  restart if running

  await next_draw()
  if chamber is some(it) and Window.matches_media("(orientation: portrait)") {
    scroll_to("#chamber-{it}")
  }

  scroll_to(card)
}

// Window.scroll_into_view would ignore a press whose button has gone, as Fill it in has.
fn scroll_to(selector: Str) {
  if document.query_selector(selector) is some(element) {
    element.scroll_into_view(block: :nearest)
  }
}
