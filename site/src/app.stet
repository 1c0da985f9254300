import ./ant { NectarGradients }
import ./board { Board }
import ./clue_list { ClueList }
import ./game
import ./keys
import ./pad { Pad }
import ./scenery { Scenery }

view Page() {
  <div class="page dark" on.keydown={keys.press(event)}>
    <NectarGradients/>
    <header>
      <Scenery/>
      <h1>"Honeypot Tunnels"</h1>
    </header>
    <main>
      <div class="nest">
        <Board key={game.number}/>
        <p class="rule">
          "Each clue adds the ants it points at, " <b>"up to and including the first 6"</b>
          ". No number repeats in that stretch."
        </p>
      </div>
      <div class="panel">
        <Pad/>
        <ClueList/>
      </div>
    </main>
  </div>
}
