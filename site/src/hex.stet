// Places on a hexagonal grid, in axial coordinates: q grows to the east, and r to the southeast.
pub data Hex { q: Int, r: Int }

pub const center = Hex { q: 0, r: 0 }

pub table Direction | code: Str | dq: Int | dr: Int | degrees: Int {
  east              | "e"       | 1       | 0       | 0
  southeast         | "se"      | 0       | 1       | 60
  southwest         | "sw"      | -1      | 1       | 120
  west              | "w"       | -1      | 0       | 180
  northwest         | "nw"      | 0       | -1      | 240
  northeast         | "ne"      | 1       | -1      | 300
}

// A clue is turned by `degrees`, but counts along `dq` and `dr`, so those have to agree. No turn is
// east, and each 60 degrees more turns the step clockwise to the next neighbor.
claim Direction.east.degrees == 0 and Direction.east.dq == 1 and Direction.east.dr == 0

claim every from: Direction {
  any to: Direction {
    to.degrees == (from.degrees + 60) % 360 and to.dq == -from.dr and to.dr == from.dq + from.dr
  }
}

pub fn Hex.step(self, direction: Direction) -> Hex {
  Hex { q: @q + direction.dq, r: @r + direction.dr }
}

// Returns how many steps this is from the center.
pub fn Hex.ring(self) -> Int { (@q.abs() + @r.abs() + (@q + @r).abs()) / 2 }

// Returns the places within `radius` steps of the center, in reading order.
pub fn hexagon(radius: Int) -> List<Hex> {
  var places = List<Hex>()
  for r in -radius..=radius {
    for q in -radius..=radius { places.push(Hex { q, r }) }
  }

  places.filter(place => place.ring() <= radius)
}

expect hexagon(0) == [center]
expect hexagon(3).size == 37
expect center.step(each(Direction.all)).ring() == 1
