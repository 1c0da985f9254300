// Shows a hint, which changes nothing until the player takes it.
import ./game
import ./hints { Advice, Deduction }
import ./moves
import ./wording

pub view HintCard(advice: Advice) {
  <section class="hint">
    <p>{explanation(advice)}</p>
    <button class="primary" on.click={moves.follow_hint()}>{offer(advice)}</button>
  </section>
}

fn explanation(advice: Advice) -> Text {
  match advice {
    :wrong_number(drops) => "The {drops} in this chamber isn't right."
    :wrong_notes => "The notes in this chamber leave out its real number."
    :wrong_strike(strike) => {
      clue = wording.clue_name(game.nest.clues[strike.clue])
      "You struck out {wording.joined(strike.set, " + ")} from {clue}, but the answer uses it."
    }
    :deduce(step) => {
      left = wording.series(step.left.list().map(drops => "{drops}"), "or")
      "{grounds(step)} only {left} for this chamber."
    }
  }
}

fn grounds(step: Deduction) -> Text {
  names = wording.series(step.reasons.map(wording.clue_name), "and")
  match step.reasons.size {
    0 => "Your notes leave"
    1 => "The clue {names} leaves"
    else => "Together, the clues {names} leave"
  }
}

fn offer(advice: Advice) -> Str {
  match advice {
    :wrong_number(_) => "Take it out"
    :wrong_notes => "Erase them"
    :wrong_strike(_) => "Restore it"
    :deduce(step) => if step.left.count() == 1 { "Fill it in" } else { "Pencil them in" }
  }
}
