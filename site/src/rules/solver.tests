import ./puzzle { clears }

// The three 2s are the largest patch, but tapping them first strands the 1 above the corner.
const trap = Board.drawn(3, ["1....", "0222."])

test "the solver finds the order that a hasty player misses" {
  expect hasty_move_count(trap) == 3
  expect find_route(trap, 9, 4)?.size == 2
}

test "the solver gives no route that's over the limit" {
  expect find_route(trap, 2, 4) is not none
  expect find_route(trap, 1, 4) is none
}

test "scatter counts the patches of a board that has no rings" {
  expect scatter(Board.drawn(3, ["0012", "0010", "2110"])) == 4
}

test "with a move for each cell, the solver clears any board" (columns: [[Bool; 3]; 4]) {
  board = Board(3, columns.map(cells => cells.map(is_on => if is_on { 1 } else { 0 })))
  route = find_route(board, 12, 2) else panic("no route was found")
  expect clears(board, route)
}
