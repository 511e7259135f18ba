import ../rules/board { Board }
import ../rules/fall { drain }
import ../rules/levels { Level }
import ../rules/patch { all_patches, patch_at }
import ./tints { Tint }

fn move_of(board: Board, spots: [Spot]) -> Fall {
  Fall { before: board, patch: spots, after: drain(board, spots) }
}

fn looks(shown: [Tile]) -> List<(Int, F64, Tint)> {
  shown.map(tile => (tile.spot.column, tile.up, tile.tint))
}

test "a cell is seen in each color on its way down" {
  board = Board.drawn(4, ["3..", "1..", "1.."])
  move = move_of(board, patch_at(board, Spot { column: 0, row: 0 }))
  expect duration(move).is_near(0.72, 0.001)
  expect looks(tiles_at(move, 0.24)) == [(0, 2.5, Tint.mint)]
  expect looks(tiles_at(move, 0.48)) == [(0, 1.5, Tint.gold)]
  expect [0.3, 0.42, 0.54, 0.66].map(seconds => tiles_at(move, seconds)[0].tint)
    == [Tint.mint, Tint.gold, Tint.gold, Tint.rose]
  expect looks(tiles_at(move, 0.73)) == [(0, 0.5, Tint.rose)]
}

test "every move's animation ends on the board that the move leaves" {
  board = Level.numbered(each(3, 12, 24)).puzzle().board
  for spots in all_patches(board) {
    move = move_of(board, spots)
    expect looks(tiles_at(move, duration(move) + 0.001)) == looks(tiles.at_rest(move.after))
  }
}
