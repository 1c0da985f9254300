// Where things go in the drawing of a nest, whose middle chamber is at the origin.
import ./hex { Hex }
import ./nest { Mouth }

const spacing = 100.0
const row_height = spacing * 0.866

// A clue is drawn this far from its first chamber, so that it plainly belongs to that one.
const tag_distance = 0.86

pub data Point { x: F64, y: F64 }

pub fn center_of(place: Hex) -> Point {
  Point { x: spacing * (F64(place.q) + F64(place.r) / 2.0), y: (row_height * F64(place.r)).round() }
}

pub fn tag_center(mouth: Mouth) -> Point {
  inside = center_of(mouth.place.step(mouth.direction))
  outside = center_of(mouth.place)
  Point {
    x: (inside.x + tag_distance * (outside.x - inside.x)).round(),
    y: (inside.y + tag_distance * (outside.y - inside.y)).round(),
  }
}

// Returns the bottom right corner of a drawing that has room for the outermost clues.
pub fn corner(radius: Int) -> Point {
  margin = 34.0
  rings = F64(radius) + tag_distance
  Point { x: (spacing * rings + margin).round(), y: (row_height * rings + margin).round() }
}
