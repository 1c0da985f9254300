const line = "9se . . / . o o 7w / 12e o o o . / . o o . / 8ne . ."

test "each tunnel runs from its mouth to the far wall" {
  nest = read_nest(line) else panic("it should read")
  expect nest.chambers == hexagon(1)
  expect nest.clues.map(clue => clue.total) == [9, 7, 12, 8]
  expect nest.clues.map(clue => clue.chambers) == [[0, 3, 6], [1, 0], [2, 3, 4], [5, 3, 1]]
  expect nest.clues_through(1).map(clue => clue.total) == [7, 8]
  expect write_nest(nest) == line
}

test "a clue inside the nest ends the tunnels that run into it" {
  nest = read_nest(". . . / . o o . / 2e o 3e o . / . o o . / . . .") else panic("it should read")
  expect nest.clues.map(clue => clue.chambers) == [[2], [3]]
}

test "a line with a missing place, a bad clue or a clue that faces the earth is refused" {
  expect read_nest(line.replace("9se", each("", "9", "se", "9up", "9nw"))) is none
}
