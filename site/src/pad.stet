// The buttons that write in the selected chamber.
import icons { Icon }
import widgets/dialog
import ./ant { Ant }
import ./drops { DropSet, amounts }
import ./fitting { what_would_fit }
import ./game
import ./history
import ./moves
import ./selection
import ./switches

action restart() {
  skip if running

  detail = "This takes out all of its ants and notes."
  if await dialog.confirm("Start this nest again?", detail: detail, accept: "Clear the nest") {
    moves.clear()
  }
}

pub view Pad() {
  live undimmed = if switches.shows_what_fits {
    what_would_fit(game.nest, game.sheet, selection.chamber)
  } else {
    DropSet.anything()
  }

  <div class="numbers" role="group" aria-label="Drops of nectar">
    for drops in amounts {
      verb = if switches.is_noting { "Note" } else { "Enter" }
      is_dimmed = not @undimmed.has(drops)
      warning = if is_dimmed { ", doesn't fit" } else { "" }
      <button
        class="plain"
        class.dimmed={is_dimmed}
        aria-label="{verb} {drops}{warning}"
        on.click={moves.write(drops)}
      >
        <svg viewBox="-42 -58 84 110" aria-hidden="true">
          if switches.is_noting { <text y="12">"{drops}"</text> } else { <Ant drops={drops}/> }
        </svg>
      </button>
    }
  </div>
  <div class="actions">
    <button aria-pressed={switches.is_noting} on.click={switches.toggle_noting()}>
      <Icon name={icons.pencil}/>"Notes"
    </button>
    <button on.click={moves.erase()}><Icon name={icons.eraser}/>"Erase"</button>
    <button disabled={not history.can_undo} on.click={moves.undo()}>
      <Icon name={icons.undo_2}/>"Undo"
    </button>
    <button disabled={not history.can_redo} on.click={moves.redo()}>
      <Icon name={icons.redo_2}/>"Redo"
    </button>
    <button disabled={game.is_solved} on.click={moves.ask_for_hint()}>
      <Icon name={icons.lightbulb}/>"Hint"
    </button>
    <button disabled={game.sheet.is_blank()} on.click={restart()}>
      <Icon name={icons.rotate_ccw}/>"Restart"
    </button>
  </div>
}
