// The buttons that write in the selected chamber.
import icons { Icon }
import ./ant { Ant }
import ./drops { amounts }
import ./game

pub view Pad() {
  <div class="numbers" role="group" aria-label="Drops of nectar">
    for drops in amounts {
      <button class="plain" aria-label="Enter {drops}" on.click={game.fill(drops)}>
        <svg viewBox="-42 -58 84 110" aria-hidden="true"><Ant drops={drops}/></svg>
      </button>
    }
  </div>
  <div class="actions">
    <button on.click={game.erase()}><Icon name={icons.eraser}/>"Erase"</button>
  </div>
}
