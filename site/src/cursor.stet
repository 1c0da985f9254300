// Where the arrow keys lead.
import ./hex { Hex }

pub type Arrow = left | right | up | down

// `chambers` are in reading order. Left and right run on from row to row, so they reach them all.
pub fn moved(chambers: [Hex], from: Size, arrow: Arrow) -> Size {
  match arrow {
    :left => max(0, from - 1)
    :right => min(chambers.size - 1, from + 1)
    :up => nearest_in_row(chambers, chambers[from], chambers[from].r - 1) else from
    :down => nearest_in_row(chambers, chambers[from], chambers[from].r + 1) else from
  }
}

// Two chambers are usually as near as each other. Odd and even rows choose opposite ones, so that
// the cursor zigzags down a column and doesn't drift sideways.
fn nearest_in_row(chambers: [Hex], from: Hex, r: Int) -> Size? {
  lean = if from.r.floor_mod(2) == 0 { 1 } else { -1 }
  nearest = try chambers.filter(place => place.r == r).min_by(place => {
    sideways = 2 * (place.q - from.q) + place.r - from.r
    (sideways.abs(), lean * sideways)
  })

  chambers.find(nearest)
}
