// A picture of one tunnel, for teaching the rule. Its clue is worked out by the rule itself.
import ./ant { Ant }
import ./drops { Drops }
import ./signpost { Signpost }
import ./tunnel { counted }

pub view Example(ants: [Drops]) {
  stretch = counted(ants)
  addition = "{stretch.map(drops => "{drops}").join(" + ")} = {stretch.sum()}"

  <svg
    class="example"
    viewBox="-40 -62 530 146"
    role="img"
    aria-label="A tunnel whose clue counts {addition}"
  >
    <line class="wall" x2={88 * ants.size}/>
    <line class="hollow" x2={88 * ants.size}/>
    <line class="lit" x2={88 * stretch.size}/>
    <Signpost total={stretch.sum()} direction={:east}/>
    for i, drops in ants key i {
      <g transform="translate({88 * (i + 1)} -4)" class.behind={i >= stretch.size}>
        <Ant drops={drops}/>
      </g>
    }
    <text class="addition" x={44 * (stretch.size + 1)} y="74">{addition}</text>
    if stretch.size < ants.size {
      <text x={44 * (stretch.size + ants.size + 1)} y="74">"not counted"</text>
    }
  </svg>
}
