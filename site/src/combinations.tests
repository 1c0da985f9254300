// Each word of `marks` has the digits that one chamber allows, or is "?" if it allows any.
fn listed(total: Int, marks: Str) -> List<Text> {
  options = marks.words().list().map(word => {
    DropSet.of(amounts.filter(drops => word == "?" or word.contains("{drops}")))
  })

  combinations(total, options).map(set => set.list().map(drops => "{drops}").join("")).sorted()
}

test "a combination without a six has to fill the tunnel, and one with a six needn't" {
  expect listed(9, "? ? ?") == ["126", "135", "234", "36"]
  expect listed(9, "? ?") == ["36", "45"]
  expect listed(9, "? ? ? ? ? ? ?") == ["126", "36"]
  expect listed(6, "? ? ?") == ["123", "6"]
  expect listed(21, "? ? ? ? ? ? ?") == ["123456"]
  expect listed(21, "? ? ? ? ?").is_empty()
}

test "a number that could be behind the six rules out nothing that stops before it" {
  expect listed(9, "? ? 5") == ["135", "36"]
  expect listed(9, "? ? 3 3") == ["36"]
  expect listed(9, "? ? 6") == ["126", "36"]
}

test "a number at the mouth is always counted" {
  expect listed(9, "1 ? ?") == ["126", "135"]
  expect listed(9, "6 ? ?").is_empty()
}

test "notes rule a combination out only when no order of it agrees with them" {
  expect listed(9, "12 12 ?") == ["126"]
  expect listed(9, "13 36 ?") == ["135", "36"]
}

fn every_filling(options: [DropSet]) -> List<List<Drops>> {
  var fillings: List<List<Drops>> = [[]]
  for allowed in options {
    fillings = fillings.flat_map(start => allowed.list().map(drops => start + [drops]))
  }

  fillings
}

fn compare_with_every_filling(options: [DropSet]) {
  var found = List.filled(37, Set<DropSet>())
  for ants in every_filling(options) {
    total = counted(ants).sum()
    if meets(ants, total) { _ = found[total].add(DropSet.of(counted(ants))) }
  }

  for total, sets in found { expect Set.of(combinations(total, options)) == sets }
}

type Chambers = List<(Drops, DropSet)> where it.size <= 6

test "the list is exactly what trying every filling finds" (chambers: Chambers) {
  compare_with_every_filling(chambers.map(((drops, others)) => others.plus(drops)))
}

test "so it is in the longest tunnels, with two notes to a chamber" (notes: [[Drops; 2]; 9]) {
  compare_with_every_filling(notes.map(pair => DropSet.of(pair)))
}
