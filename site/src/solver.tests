import ./notation { read_nest }

fn nest_of(line: Str) -> Nest { read_nest(line) else panic("it should read") }

test "a clue says nothing about a chamber that may be behind the six" {
  // A 7 in three chambers is 1 then 6, or else 1, 2 and 4 in any order.
  options = deduce(nest_of(". . . / . . . . / 7e o o o . / . . . . / . . ."))
  expect options.map(set => set.list()) == [[1, 2, 4], [1, 2, 4, 6], [1, 2, 3, 4, 5, 6]]
}

test "different clues at the two ends of a tunnel need a six between them" {
  expect solve(nest_of(". . . / . . . . / 7e o o o 11w / . . . . / . . .")) == [1, 6, 5]
}

test "a nest with two answers, or with none, isn't solved" {
  expect solve(nest_of(". . . / 3e o o . / . . . . . / . . . . / . . .")) is none
  expect solve(nest_of(". . . / 3e o o 4w / . . . . . / . . . . / . . .")) is none
}
