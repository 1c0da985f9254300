// The drawing of the nest.
import ./ant { Ant }
import ./catalog { level_of }
import ./drops { DropSet }
import ./focus
import ./game
import ./geometry { center_of, corner, tag_center }
import ./nest { Clue }
import ./selection
import ./signpost { Signpost }
import ./verdict { furthest_reach, judge }
import ./wording

const hexagon_points = "0,-40 35,-20 35,20 0,40 -35,20 -35,-20"

fn reach_of(clue: Clue) -> Size { furthest_reach(clue.along(game.sheet.numbers())) }

fn reaches(clue: Clue, chamber: Size) -> Bool {
  clue.chambers.find(chamber) is some(depth) and depth < reach_of(clue)
}

// How a chamber stands to the clues that are being traced, or else to the selected chamber's.
type Lighting = unlit | tinted | in_reach | plugged

fn lighting(chamber: Size) -> Lighting {
  if game.is_solved { return :unlit }
  if selection.traced.any(clue => reaches(clue, chamber)) { return :in_reach }
  if selection.traced.any(clue => clue.chambers.has(chamber)) { return :plugged }
  crossing = game.nest.clues_through(selection.chamber)
  if crossing.any(clue => reaches(clue, chamber)) { :tinted } else { :unlit }
}

pub view Board() {
  level = level_of(game.nest_number)
  edge = corner(level.radius)

  <svg
    class="board {level.name}"
    class.solved={game.is_solved}
    viewBox="{-edge.x} {-edge.y} {2.0 * edge.x} {2.0 * edge.y}"
    role="group"
    aria-label="The nest"
  >
    // The same shapes are drawn twice, a little wider the first time, which outlines them as one.
    <g class="walls"><Diggings/></g>
    <g class="hollows"><Diggings/></g>
    <g class="beams">
      for clue in game.nest.clues_through(selection.chamber) {
        <g class.traced={selection.traced.has(clue)}>
          <Passage clue={clue} length={reach_of(clue)}/>
        </g>
      }
    </g>
    for chamber in 0..game.nest.chambers.size { <Chamber chamber={chamber}/> }
    for clue in game.nest.clues { <Tag clue={clue}/> }
  </svg>
}

view Diggings() {
  for clue in game.nest.clues { <Passage clue={clue} length={clue.chambers.size}/> }
  for i, place in game.nest.chambers key i {
    at = center_of(place)
    <polygon points={hexagon_points} transform="translate({at.x} {at.y})"/>
  }
}

// A line from a clue through the first `length` chambers of its tunnel.
view Passage(clue: Clue, length: Size) {
  from = tag_center(clue.mouth)
  to = center_of(game.nest.chambers[clue.chambers[length - 1]])

  <line x1={from.x} y1={from.y} x2={to.x} y2={to.y}/>
}

view Chamber(chamber: Size) {
  at = center_of(game.nest.chambers[chamber])
  mark = game.sheet.marks[chamber]
  is_selected = selection.chamber == chamber

  <g
    id="chamber-{chamber}"
    class="chamber {lighting(chamber).name}"
    style.--ring={game.nest.chambers[chamber].ring()}
    class.selected={is_selected}
    transform="translate({at.x} {at.y})"
    role="button"
    tabindex={if is_selected { 0 } else { -1 }}
    aria-label="{wording.chamber_name(game.nest, chamber)}: {wording.contents(mark)}"
    on.click={selection.select(chamber)}
    on.keydown={focus.press(event, :chamber)}
  >
    <polygon class="rim" points={hexagon_points}/>
    <polygon class="floor" points={hexagon_points}/>
    if mark.number is some(drops) { <Ant drops={drops}/> } else { <Notes notes={mark.notes}/> }
  </g>
}

view Notes(notes: DropSet) {
  for drops in notes.list() {
    <text class="note" x={(drops - 1) % 3 * 22 - 22} y={(drops - 1) / 3 * 29 - 2}>"{drops}"</text>
  }
}

view Tag(clue: Clue) {
  at = tag_center(clue.mouth)
  verdict = judge(clue.total, clue.along(game.sheet.numbers()))

  <g
    id="clue-{clue.id}"
    class="clue"
    class.crossing={clue.chambers.has(selection.chamber)}
    class.traced={selection.traced.has(clue)}
    transform="translate({at.x} {at.y})"
    role="button"
    tabindex="-1"
    aria-label="Clue {wording.clue_name(clue)}{wording.verdict_suffix(verdict)}"
    on.click={selection.open_clue(clue)}
    on.keydown={focus.press(event, :clue(clue))}
  >
    <Signpost total={clue.total} direction={clue.mouth.direction} verdict={verdict}/>
  </g>
}
