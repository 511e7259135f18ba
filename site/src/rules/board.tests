test "a board can't have a color from outside its cycle" {
  expect Board.checked(3, [[4], [0], []]) is none
  expect Board.checked(3, [[0], [0, 3]]) is none
  expect Board.checked(3, [[2], [0], []]) == some(Board.drawn(3, ["20."]))
}
