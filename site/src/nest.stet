// A nest is a puzzle's layout: its chambers, and the clues at its tunnels' mouths.
import ./drops { Drops }
import ./hex { Direction, Hex }
import ./tunnel { meets }

pub data Mouth { place: Hex, direction: Direction }

// `chambers` has the tunnel's positions in the nest's list, from the mouth inward.
pub data Clue { key id: Size, mouth: Mouth, total: Int, chambers: List<Size> }

pub type Nest { pub readonly chambers: List<Hex>, pub readonly clues: List<Clue> }
  claim every clue in @clues { clue.is_within(@chambers.size) }
  claim every clue in @clues { is_tunnel(clue.chambers, clue.mouth, @chambers) }
  claim every id, clue in @clues { clue.id == id }

// Whether `place` is that many steps from the mouth, in the way that it points.
spec fn is_ahead(place: Hex, mouth: Mouth, steps: Int) -> Bool {
  place.q == mouth.place.q + steps * mouth.direction.dq
    and place.r == mouth.place.r + steps * mouth.direction.dr
}

// A tunnel runs straight from its mouth, skips nothing, and ends only where it meets solid earth.
spec fn is_tunnel(run: [Size], mouth: Mouth, chambers: [Hex]) -> Bool {
  is_straight = every depth, chamber in run {
    chamber < chambers.size and is_ahead(chambers[chamber], mouth, depth + 1)
  }

  is_straight and every place in chambers { not is_ahead(place, mouth, run.size + 1) }
}

pub fn Nest.new(chambers: [Hex], totals: [(Mouth, Int)]) -> Nest {
  claim result.chambers == chambers
  claim result.clues.map(clue => (clue.mouth, clue.total)) == totals

  clues = List.filled_by(totals.size, id => {
    (mouth, total) = totals[id]
    Clue { id, mouth, total, chambers: mouth.tunnel(chambers) }
  })

  Nest { chambers, clues }
}

pub fn Mouth.tunnel(self, chambers: [Hex]) -> List<Size> {
  claim is_tunnel(result, self, chambers)

  var found = List<Size>(), place = @place.step(@direction)
  while chambers.find(place) is some(chamber) {
    invariant is_ahead(place, self, found.size + 1)

    found.push(chamber)
    place = place.step(@direction)
  }

  found
}

pub fn Clue.is_within(self, nest_size: Size) -> Bool {
  @chambers.all(chamber => chamber < nest_size)
}

// Given an item for each of the nest's chambers, returns those in this clue's tunnel.
pub fn Clue.along<T: Copy>(self, items: [T]) -> List<T> {
  require @is_within(items.size)
  claim result.size == @chambers.size
  claim every depth, chamber in @chambers { identical(result[depth], items[chamber]) }

  @chambers.map(chamber => items[chamber])
}

pub fn Nest.is_solved_by(self, ants: [Drops]) -> Bool {
  claim result
    == (ants.size == @chambers.size
      and every clue in @clues { meets(clue.along(ants), clue.total) })

  ants.size == @chambers.size and @clues.all(clue => meets(clue.along(ants), clue.total))
}

pub fn Nest.clues_through(self, chamber: Size) -> List<Clue> {
  claim every clue in result { @clues.has(clue) and clue.chambers.has(chamber) }
  claim every clue in @clues {
    if clue.chambers.has(chamber) { result.has(clue) }
  }

  @clues.filter(clue => clue.chambers.has(chamber))
}

pub fn Nest.has_tunnel_through(self, chamber: Size, other: Size) -> Bool {
  @clues.any(clue => clue.chambers.has(chamber) and clue.chambers.has(other))
}
