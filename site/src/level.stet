// The four sizes of nest. `radius` counts the rings of chambers round the middle one.
pub table Level | title: Str | radius: Int | blurb: Str {
  nursery       | "Nursery"  | 1           | "Seven ants, to learn the rule."
  burrow        | "Burrow"   | 2           | "A short dig."
  colony        | "Colony"   | 3           | "Long tunnels. Bring a pencil."
  queendom      | "Queendom" | 4           | "Some fifty ants. Settle in."
}
