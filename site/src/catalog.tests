test "the levels share out the numbers from 1 to 100" {
  ends = Level.all.map(level => (numbers_in(level)[0], numbers_in(level).last() else 0))
  expect ends == [(1, 7), (8, 26), (27, 63), (64, 100)]
}

test "every nest is solved without a guess, and has a six that hides an ant from a clue" {
  puzzle = load(each(1..=nest_count))
  expect puzzle.nest.clues.any(clue => clue.along(puzzle.answer)[..clue.chambers.size - 1].has(6))
}

test "no nest is offered twice" {
  expect Set.of(Level.all.flat_map(level => file_of(level).lines())).size == nest_count
}
