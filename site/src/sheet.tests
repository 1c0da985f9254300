test "erasing takes out the number first, and then the notes under it" {
  var mark = Mark { number: 4, notes: DropSet.of([2, 4]) }
  expect mark.options().list() == [4]
  mark.erase()
  expect mark.options().list() == [2, 4]
  mark.erase()
  expect mark.options() == DropSet.anything()
}

test "a note replaces a number, and goes when it's made again" {
  var mark = Mark { number: 4, notes: DropSet.of([2]) }
  mark.toggle_note(2)
  expect mark == Mark { notes: DropSet.of([2]) }
  mark.toggle_note(2)
  expect mark == Mark {}
}
