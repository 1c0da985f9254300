test "a clue is met as soon as its six is in place, whatever is behind her" {
  expect judge(8, [2, 6, none]) == :met
  expect judge(8, [2, 6, 2]) == :met
  expect judge(8, [2, 5, 1]) == :met
}

test "reaching the total isn't enough while the tunnel is still open" {
  expect judge(8, [3, 5, none]) == :broken(:out_of_reach)
}

test "a repeat after a gap is no fault while the gap could be a six" {
  expect judge(8, [2, none, 2]) == :open
  expect judge(9, [2, none, 2]) == :broken(:out_of_reach)
  expect judge(10, [2, 2, none]) == :broken(:repeats(2))
}

test "a wrong total is reported as the clue counts it" {
  expect judge(9, [1, 6, 2]) == :broken(:adds_up_to(7))
  expect judge(8, [4, 5, none]) == :broken(:adds_up_to(9))
  expect judge(8, [4, 5, 3]) == :broken(:adds_up_to(12))
}

expect furthest_reach([none, 6, 1, 6]) == 2
expect furthest_reach([none, 5, none]) == 3
