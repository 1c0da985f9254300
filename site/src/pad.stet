// The buttons that write in the selected chamber.
import icons { Icon }
import ./ant { Ant }
import ./drops { amounts }
import ./game

pub view Pad() {
  <div class="numbers" role="group" aria-label="Drops of nectar">
    for drops in amounts {
      verb = if game.is_noting { "Note" } else { "Enter" }
      <button class="plain" aria-label="{verb} {drops}" on.click={game.write(drops)}>
        <svg viewBox="-42 -58 84 110" aria-hidden="true">
          if game.is_noting { <text y="12">"{drops}"</text> } else { <Ant drops={drops}/> }
        </svg>
      </button>
    }
  </div>
  <div class="actions">
    <button aria-pressed={game.is_noting} on.click={game.toggle_noting()}>
      <Icon name={icons.pencil}/>"Notes"
    </button>
    <button on.click={game.erase()}><Icon name={icons.eraser}/>"Erase"</button>
    <button disabled={not game.history.can_undo()} on.click={game.undo()}>
      <Icon name={icons.undo_2}/>"Undo"
    </button>
    <button disabled={not game.history.can_redo()} on.click={game.redo()}>
      <Icon name={icons.redo_2}/>"Redo"
    </button>
  </div>
}
