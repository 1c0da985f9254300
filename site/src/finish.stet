// What the page says when a nest is solved.
import icons { Icon }
import ./catalog { nest_count }
import ./game

pub view Finish() {
  <section class="finish">
    <h2>"The larder is full!"</h2>
    <p>
      "{game.puzzle.answer.size} ants hold {game.puzzle.answer.sum()} drops for the dry season. "
      "You've solved {game.progress.solved.size} of {nest_count} nests."
    </p>
    if game.progress.next_unsolved(game.nest_number) is some(next) {
      <button class="primary" on.click={game.open(next)}>
        "Next nest" <Icon name={icons.arrow_right}/>
      </button>
    }
  </section>
}
