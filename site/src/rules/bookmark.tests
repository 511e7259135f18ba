import ./levels { Level }

test "a saved counter that no challenge could have gives the usual moves" {
  puzzle = Level.numbered(1).puzzle()
  expect Bookmark { challenge: 4 }.resumed(puzzle).game.moves_left() == 4
  for challenge in [Int.min_value(), -1, 0, 3, 5, 6, Int.max_value()] {
    expect Bookmark { challenge }.resumed(puzzle) == Try.with_usual_moves(puzzle)
  }
}
