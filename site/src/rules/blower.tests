import ./puzzle { clears }

const small = Recipe { columns: 6, rows: 3, cycle: 4, spare_moves: 2 }

test "a board that was built backward is full, and its taps clear it" (seed: u16) {
  var rng = random.new(seed)
  (board, taps) = fill(small, edit rng) else return
  expect board.columns.all(hues => hues.size == 3 and hues.all(hue => hue < 4))
  expect clears(board, taps)
}

test "a seed always blows the same bubble, and another seed doesn't" {
  expect blow(small, 1) == blow(small, 1)
  expect blow(small, 1).board != blow(small, 2).board
}

test "the counter allows par and the spare moves" {
  puzzle = blow(small, each(1..=5))
  expect puzzle.move_limit == puzzle.par() + 2
}
