// A nest as one line of text: the rows of a hexagon, with a slash between one row and the next.
// In a row, "o" is a chamber, "." is earth, and "9se" is a clue of 9 that points southeast.
import ./hex { Direction, Hex, hexagon }
import ./nest { Mouth, Nest }

pub fn read_nest(line: Str) -> Nest? {
  words = line.words().list()
  places = hexagon(words.count(word => word == "/") / 2)
  cells = words.filter(word => word != "/")
  if cells.size != places.size { return none }

  var chambers = List<Hex>(), totals = List<(Mouth, Int)>()
  for i, cell in cells {
    match cell {
      "." => continue
      "o" => chambers.push(places[i])
      else => totals.push(try read_clue(cell, places[i]))
    }
  }

  nest = Nest(chambers, totals)
  if nest.clues.any(clue => clue.chambers.is_empty()) { none } else { nest }
}

fn read_clue(cell: Str, place: Hex) -> (Mouth, Int)? {
  for direction in Direction.all {
    if cell.strip_suffix(direction.code)?.to_int() is some(total) {
      return (Mouth { place, direction }, total)
    }
  }

  none
}

pub fn write_nest(nest: Nest) -> Text {
  radius = (nest.chambers.map(place => place.ring()).max() else 0) + 1
  rows = List.filled_by(2 * radius + 1, row => {
    places = hexagon(radius).filter(place => place.r == row - radius)
    places.map(place => write_cell(nest, place)).join(" ")
  })

  rows.join(" / ")
}

fn write_cell(nest: Nest, place: Hex) -> Text {
  if nest.chambers.has(place) { return "o" }
  clue = nest.clues.first_where(it => it.mouth.place == place) else return "."
  "{clue.total}{clue.mouth.direction.code}"
}
