import icons { Icon }
import site
import widgets/dialog
import ./ant { NectarGradients }
import ./board { Board }
import ./catalog { level_of }
import ./clue_list { ClueList }
import ./example { Example }
import ./finish { Finish }
import ./focus
import ./game
import ./help { Help }
import ./hint_card { HintCard }
import ./keys
import ./messages
import ./pad { Pad }
import ./pencil_tools { PencilTools, RefusalCard }
import ./picker { Picker }
import ./scenery { Scenery }
import ./still_pad

const config = site.Config { base: "./" }

view Page() {
  var is_picking = false
  var is_reading_help = false

  <div
    class="page dark"
    style.min-height="calc(100dvh + {still_pad.held}px)"
    on.click={still_pad.hold()}
    on.keydown={
      still_pad.hold()
      keys.press(event)

      // A key only comes straight to the page when nothing in it has the focus.
      if event.target_is_self { focus.press(event, :nowhere) }
    }
  >
    <NectarGradients/>
    <header>
      <Scenery/>
      <h1>"Honeypot Tunnels"</h1>
      <button id="nest-name" aria-haspopup="dialog" on.click={@is_picking = true}>
        "{level_of(game.nest_number).title} · {game.nest_number}" <Icon name={icons.chevron_down}/>
      </button>
      <button class="icon" aria-label="How to play" on.click={@is_reading_help = true}>"?"</button>
    </header>
    <main>
      <div class="nest">
        <Board key={game.nest_number}/>
        <Reminder/>
      </div>
      <div class="panel">
        <Pad/>
        <PencilTools/>
        <div role="status">
          if game.is_solved { <Finish/> }
          if messages.shown is some(:hint(hint)) { <HintCard advice={hint.advice}/> }
          if messages.shown is some(:refusal(refusal)) { <RefusalCard refusal={refusal}/> }
        </div>
        <ClueList key={game.nest_number}/>
      </div>
    </main>
    if @is_picking { <Picker on.close={@is_picking = false}/> }
    if @is_reading_help { <Help on.close={@is_reading_help = false}/> }
    <dialog.ConfirmDialog/>
  </div>
}

view Reminder() {
  is_lesson = level_of(game.nest_number) == :nursery

  <div class="reminder" class.lesson={is_lesson}>
    if is_lesson { <Example ants={[2, 3, 6, 2, 5]}/> }
    <p>
      "Give each chamber an ant from 1 to 6. A clue adds the ants it points at, "
      <b>"up to and including the first 6"</b>
      ". No number repeats in that stretch."
    </p>
  </div>
}
