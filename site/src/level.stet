// The four sizes of nest. `radius` counts the rings of chambers round the middle one.
pub table Level | title: Str | radius: Int {
  nursery       | "Nursery"  | 1
  burrow        | "Burrow"   | 2
  colony        | "Colony"   | 3
  queendom      | "Queendom" | 4
}
