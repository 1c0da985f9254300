import ./hex { Direction }
import ./verdict { Verdict }

// A clue's total, on a drop whose tip points down its tunnel.
pub view Signpost(total: Int, direction: Direction, verdict: Verdict = :open) {
  <g class="signpost" class.met={verdict == :met} class.broken={verdict is :broken(_)}>
    <path d="M37 0 14.3 18A23 23 0 1 1 14.3-18Z" transform="rotate({direction.degrees})"/>
    <text dy="0.35em">"{total}"</text>
  </g>
}
