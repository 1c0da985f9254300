test "with no six, a clue counts the whole tunnel" {
  expect meets([2, 5, 1], 8)
  expect not meets([2, 5, 1], 7)
}

test "a clue includes the first six and nothing beyond her" {
  expect meets([2, 6, 3, 6], 8)
  expect not meets([2, 6, 3, 6], each(2, 11, 17))
  expect meets([6, 1, 2], 6)
  expect meets([1, 2, 6], 9)
}

test "a number may repeat only beyond the counted stretch" {
  expect not meets([2, 2, 6], 10)
  expect not meets([3, 1, 3], 7)
  expect meets([2, 6, 2, 2], 8)
}

expect counted([]).is_empty()
