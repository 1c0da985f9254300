// Invents nests by trial and error. Nothing here has to be trusted, since the solver has the last
// word.
import random { Rng }
import /site/src/drops { Drops, full }
import /site/src/hex { Direction, Hex, center, hexagon }
import /site/src/nest { Mouth, Nest }
import /site/src/solver { deduce, solve }
import /site/src/tunnel { counted, first_repeat }

const max_changes = 6000

// An answer, and one mouth for each place that touches a chamber.
type Draft { chambers: List<Hex>, ants: List<Drops>, mouths: List<Mouth> }

// `thinning` is the chance that a clue which isn't needed is taken away.
pub fn dig(radius: Int, thinning: F64, edit rng: Rng) -> Nest {
  loop {
    nest = improve(first_draft(radius, edit rng), edit rng).nest()
    if solve(nest) is not none { return thin(nest, thinning, edit rng) }
  }
}

// Leaves stones in opposite pairs, so that the nest looks the same upside down.
fn choose_chambers(radius: Int, edit rng: Rng) -> List<Hex> {
  loop {
    pairs = max(0, 2 * radius - 3 + rng.below(2))
    stones = rng.sample(hexagon(radius), pairs).flat_map(it => [it, Hex { q: -it.q, r: -it.r }])
    chambers = hexagon(radius).filter(place => not stones.has(place))
    if chambers.all(place => mouths_at(place, chambers).size >= 3) { return chambers }
  }
}

fn mouths_at(place: Hex, chambers: [Hex]) -> List<Mouth> {
  open = Direction.all.filter(direction => chambers.has(place.step(direction)))
  open.map(direction => Mouth { place, direction })
}

fn first_draft(radius: Int, edit rng: Rng) -> Draft {
  chambers = choose_chambers(radius, edit rng)
  earth = hexagon(radius + 1).filter(place => not chambers.has(place))
  mouths = earth.filter_map(place => rng.choice(mouths_at(place, chambers)))
  Draft { chambers, mouths, ants: List.filled_by(chambers.size, _ => any_drops(edit rng)) }
}

fn any_drops(edit rng: Rng) -> Drops { 1 + rng.below(full) }

// A mouth gets no clue if its counted stretch has a repeat, or if its tunnel is a single chamber.
fn Draft.nest(self) -> Nest {
  var totals = List<(Mouth, Int)>()
  for mouth in @mouths {
    ants = mouth.tunnel(@chambers).map(chamber => @ants[chamber])
    if ants.size == 1 or first_repeat(counted(ants)) is not none { continue }
    totals.push((mouth, counted(ants).sum()))
  }

  Nest(@chambers, totals)
}

// Counts what the clues leave open, and what would make the nest dull: too many or too few sixes,
// and clues that stop at their first ant.
fn Draft.flaws(self) -> Int {
  nest = @nest()
  undecided = deduce(nest).sum(set => set.count() - 1)
  sixes = @ants.count(drops => drops == full)
  imbalance = max(0, sixes - @ants.size.ceil_div(4)) + max(0, @ants.size / 6 - sixes)
  giveaways = nest.clues.count(clue => @ants[clue.chambers[0]] == full)
  undecided + 3 * imbalance + 3 * max(0, giveaways - @ants.size / 16)
}

fn Draft.change(edit self, edit rng: Rng) {
  if rng.chance(0.65) {
    @ants[rng.below(@ants.size)] = any_drops(edit rng)
  } else {
    i = rng.below(@mouths.size)
    @mouths[i] = rng.choice(mouths_at(@mouths[i].place, @chambers)) else panic("it has one already")
  }
}

// Now and then a change for the worse is kept, so that the search can leave a dead end.
fn improve(take draft: Draft, edit rng: Rng) -> Draft {
  var flaws = draft.flaws()
  for _ in 0..max_changes {
    if flaws == 0 { break }
    var trial = copy draft
    trial.change(edit rng)
    trial_flaws = trial.flaws()
    if rng.float() < F64(flaws - trial_flaws).exp() {
      draft = trial
      flaws = trial_flaws
    }
  }

  draft
}

fn thin(take nest: Nest, thinning: F64, edit rng: Rng) -> Nest {
  var mouths = nest.clues.map(clue => clue.mouth)
  rng.shuffle(edit mouths)
  for mouth in mouths {
    kept = nest.clues.filter(clue => clue.mouth != mouth).map(clue => (clue.mouth, clue.total))
    thinner = Nest(nest.chambers, kept)
    if rng.chance(thinning) and solve(thinner) is not none { nest = thinner }
  }

  nest
}

test "a dug nest has one answer, with a six in it" {
  var rng = random.new(each(1..=4))
  answer = solve(dig(1, 1.0, edit rng)) else panic("it should be solved")
  expect answer.size == 7 and answer.has(full)
}
