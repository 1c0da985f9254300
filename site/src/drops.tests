test "a set lists its amounts once each, in order" {
  set = DropSet.of([6, 2, 3, 2])
  expect set.list() == [2, 3, 6]
  expect set.count() == 3 and set.total() == 11
  expect set.minus(3).plus(1).list() == [1, 2, 6]
}

expect DropSet.anything().total() == 21
expect DropSet.empty().list().is_empty()
