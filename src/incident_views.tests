import ./samples { at_hour, blocking }

test "a blockage is overdue from the very moment of its end" {
  board = Board([blocking("ina", "A-B", until: 10)], [])
  expect summary(board, 0, at_hour(10) - 1us).blocks[0].overdue == false
  expect summary(board, 0, at_hour(10)).blocks[0].overdue == true
}
