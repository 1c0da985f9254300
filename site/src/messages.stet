// The hint or the refusal that's showing under the pad. There's never more than one.
//
// Either is about the selected chamber and the present marks, so it's dismissed when those change.
// The finish isn't one of these, and can show with a refusal.
import ./hints { Hint }
import ./pencil { Refusal }
import ./scrolling

pub type Message = hint(Hint) | refusal(Refusal)

pub var shown: Message? = none

pub fn show(message: Message) {
  @shown = message
  match message {
    :hint(hint) => scrolling.to_hint(hint.chamber)
    :refusal(_) => scrolling.to_refusal()
  }
}

pub fn dismiss() { @shown = none }
