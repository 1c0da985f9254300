// The controls that have the page do the pencil work.
import ./game
import ./moves
import ./pencil { Refusal }
import ./switches
import ./wording

pub view PencilTools() {
  <div class="pencil-tools">
    <button on.click={moves.pencil_in()}>"Pencil in"</button>
    <button on.click={moves.pencil_all()}>"Pencil all"</button>
    <label>
      <input
        type="checkbox"
        role="switch"
        checked={switches.shows_what_fits}
        on.change={switches.show_what_fits(checked)}
      />
      "Show what fits"
    </label>
  </div>
}

pub view RefusalCard(refusal: Refusal) {
  <p class="refusal" class.trouble={refusal is :nothing_fits(_)}>
    match refusal {
      :has_number => "This chamber has a number, so there's nothing to pencil in."
      :all_notes_fit => "Every note in this chamber still fits."
      :none_blank => "Every chamber already has a number or notes."
      :nothing_fits(chamber) => {
        name = wording.chamber_name(game.nest, chamber).lower_ascii()
        "Nothing fits {name}, so some mark or strike must be wrong."
      }
    }
  </p>
}
