const corner = Spot { column: 0, row: 0 }
const middle = Spot { column: 1, row: 0 }

// The 1 above the corner falls and becomes a 2, which joins the other two.
const opening = Board.drawn(3, ["1..", "022"])

fn game_with(move_limit: Int) -> Game {
  Game(Puzzle.checked(opening, move_limit, [corner, middle]) else panic("the solution is wrong"))
}

test "a puzzle is refused unless its solution clears it in time" {
  expect Puzzle.checked(opening, 2, [corner, middle]) is not none
  expect Puzzle.checked(opening, 1, [corner, middle]) is none
  expect Puzzle.checked(opening, 9, [middle, corner]) is none
  expect Puzzle.checked(opening, 9, [corner, middle, middle]) is none
  expect Puzzle.checked(Board.drawn(3, ["..."]), 9, []) is none
}

test "the last move can still clear the bubble" {
  var game = game_with(2)
  _ = game.tap(corner)
  expect game.moves_left() == 1 and game.outcome() == :playing
  _ = game.tap(middle)
  expect game.moves_left() == 0 and game.outcome() == :cleared
}

test "a bubble pops when the moves run out, and then takes no tap or undo" {
  var game = game_with(2)
  _ = game.tap(middle)
  _ = game.tap(corner)
  expect game.outcome() == :popped
  expect game.tap(corner) is none
  game.undo()
  expect game.outcome() == :popped
}

test "a tap where there's no cell costs nothing" {
  var game = game_with(2)
  expect game.tap(middle.above()) is none
  expect game.moves_left() == 2
}

test "undo gives back the cells, their colors and the move" {
  var game = game_with(3)
  _ = game.tap(corner)
  game.undo()
  game.undo()
  expect game.board == opening and game.moves_left() == 3
}

test "following the solution clears the bubble" {
  var game = game_with(2)
  game.follow([corner, middle])
  expect game.outcome() == :cleared
}
