import ./samples { Sketch }

fn size_at(rows: [Str], column: Int, row: Int) -> Int {
  patch_at(Board.drawn(3, rows), Spot { column, row }).size
}

test "a patch follows its color around corners, but not diagonally" {
  rows = ["01102", "02012", "00012"]
  expect size_at(rows, 0, 2) == 6
  expect size_at(rows, 3, 2) == 1
  expect size_at(rows, 1, 1) == 1
}

test "a patch connects across the back, from either side" {
  rows = ["1221", "0120"]
  expect size_at(rows, 0, 0) == 2
  expect size_at(rows, 3, 1) == 2
}

test "the top of a column doesn't connect to its bottom" {
  expect size_at(["012", "120", "012"], 0, 0) == 1
}

test "a ring around the whole bubble counts each cell once" { expect size_at(["11111"], 2, 0) == 5 }

test "an empty column breaks a patch, and is no patch itself" {
  expect size_at(["1.10"], 0, 0) == 1
  expect size_at(["1.10"], 1, 0) == 0
  expect size_at(["1.10"], 9, -1) == 0
}

test "every cell is in just one of a board's patches" (sketch: Sketch) {
  board = sketch.board()
  members = all_patches(board).flat_map(patch => patch)
  expect members.sorted_by(spot => (spot.column, spot.row)) == board.spots()
}
