// The clues whose tunnels pass through the selected chamber, each with its combinations.
import icons { Icon }
import ./drops { DropSet, full }
import ./game
import ./moves
import ./nest { Clue }
import ./selection
import ./sheet { Strike }
import ./signpost { Signpost }
import ./switches
import ./verdict { furthest_reach, judge }
import ./wording

pub view ClueList() {
  <section>
    <h2>
      <button class="plain" aria-expanded={switches.is_list_open} on.click={switches.toggle_list()}>
        "Combinations"
        <Icon name={if switches.is_list_open { icons.chevron_up } else { icons.chevron_down }}/>
      </button>
    </h2>
    if switches.is_list_open {
      <ul>
        for clue in game.nest.clues_through(selection.chamber) { <ClueRow clue={clue}/> }
      </ul>
      <p class="tip">
        "These clues cross the selected chamber. The numbers may come in any order, but a 6 is always last. Press a combination to strike it out."
      </p>
    }
  </section>
}

view ClueRow(clue: Clue) {
  numbers = clue.along(game.sheet.numbers())
  verdict = judge(clue.total, numbers)
  possible = game.sheet.combinations_for(clue)
  is_plugged = clue.chambers[furthest_reach(numbers)..].has(selection.chamber)
  is_traced = selection.traced.has(clue)

  <li id="clue-row-{clue.id}" class="clue-row" class.traced={is_traced}>
    <button
      class="plain trace"
      aria-label="Trace {wording.clue_name(clue)}"
      aria-pressed={is_traced}
      on.click={selection.toggle_trace(clue)}
    >
      <svg viewBox="-39 -39 78 78" aria-hidden="true">
        <Signpost total={clue.total} direction={clue.mouth.direction} verdict={verdict}/>
      </svg>
    </button>
    <div>
      <div class="combinations">
        for set in possible.sorted_by(it => it.list()) key wording.joined(set, "") {
          <Combination strike={Strike { clue: clue.id, set }}/>
        }
      </div>
      <p class="summary" class.trouble={possible.is_empty()}>
        if verdict == :open and possible.is_empty() {
          "Your notes leave no combination."
        } else {
          {wording.clue_summary(clue.total, numbers)}
        }
      </p>
      if is_plugged {
        <p class="uncounted">"This chamber is behind a 6, so it isn't counted."</p>
      }
    </div>
  </li>
}

view Combination(strike: Strike) {
  <button
    class="plain combination"
    aria-label="Strike out {wording.joined(strike.set, " + ")}"
    aria-pressed={game.sheet.strikes.has(strike)}
    on.click={moves.toggle_strike(strike)}
  >
    for drops in strike.set.list() { <span class.full={drops == full}>"{drops}"</span> }
  </button>
}
