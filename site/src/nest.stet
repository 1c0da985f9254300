// A nest is a puzzle's layout: its chambers, and the clues at its tunnels' mouths.
import ./drops { Drops }
import ./hex { Direction, Hex }
import ./tunnel { meets }

pub data Mouth { place: Hex, direction: Direction }

// `chambers` has the tunnel's positions in the nest's list, from the mouth inward.
pub data Clue { key id: Size, mouth: Mouth, total: Int, chambers: List<Size> }

pub type Nest { pub readonly chambers: List<Hex>, pub readonly clues: List<Clue> }
  claim every clue in @clues { clue.is_within(@chambers.size) }

pub fn Nest.new(chambers: [Hex], totals: [(Mouth, Int)]) -> Nest {
  clues = List.filled_by(totals.size, id => {
    (mouth, total) = totals[id]
    Clue { id, mouth, total, chambers: mouth.tunnel(chambers) }
  })

  Nest { chambers, clues }
}

// A tunnel runs straight from its mouth until it meets solid earth.
pub fn Mouth.tunnel(self, chambers: [Hex]) -> List<Size> {
  var found = List<Size>(), place = @place.step(@direction)
  while chambers.find(place) is some(chamber) {
    found.push(chamber)
    place = place.step(@direction)
  }

  found
}

pub fn Clue.is_within(self, nest_size: Size) -> Bool {
  @chambers.all(chamber => chamber < nest_size)
}

// Given an item for each of the nest's chambers, returns those in this clue's tunnel.
pub fn Clue.along<T: Copy>(self, items: [T]) -> List<T> {
  require @is_within(items.size)

  @chambers.map(chamber => items[chamber])
}

pub fn Nest.is_solved_by(self, ants: [Drops]) -> Bool {
  ants.size == @chambers.size and @clues.all(clue => meets(clue.along(ants), clue.total))
}

pub fn Nest.clues_through(self, chamber: Size) -> List<Clue> {
  @clues.filter(clue => clue.chambers.has(chamber))
}
