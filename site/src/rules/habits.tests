import ./fall { after_tap }
import ./patch { patch_at }

// A slow model, which tries a tap on each cell where the code goes by a list of patches.
pub fn is_won_by_habit(habit: Habit, start: Board, moves: Int) -> Bool {
  var boards = Set.of([start])
  for _ in 0..moves {
    if boards.any(board => board.is_empty()) { return true }
    var next = Set<Board>()
    for board in boards {
      scores = board.spots().map(spot => match habit {
        :largest_patch => Int(patch_at(board, spot).size)
        :fewest_patches => -patch_count(after_tap(board, spot))
      })

      for i, spot in board.spots() {
        if scores.all(other => other <= scores[i]) { _ = next.add(after_tap(board, spot)) }
      }
    }

    boards = next
  }

  boards.any(board => board.is_empty())
}

fn patch_count(board: Board) -> Int {
  var left = board.spots(), count = 0
  while left.pop() is some(spot) {
    patch = patch_at(board, spot)
    left.retain(other => not patch.has(other))
    count += 1
  }

  count
}

test "a habit loses just where the model does" (habit: Habit, cells: [[u8; 3]; 4], moves: u8) {
  board = Board(3, cells.map(hues => hues.map(hue => hue % 3)))
  limit = Int(moves % 9)
  expect habit.surely_loses(board, limit, 100_000) == not is_won_by_habit(habit, board, limit)
}

// The three 2s are the largest patch, but the 1 joins them if the 0 goes first.
const trap = Board.drawn(3, ["1....", "0222."])

test "the two habits can differ" {
  expect Habit.largest_patch.surely_loses(trap, 2, 100)
  expect not Habit.largest_patch.surely_loses(trap, 3, 100)
  expect not Habit.fewest_patches.surely_loses(trap, 2, 100)
  expect Habit.fewest_patches.surely_loses(trap, 1, 100)
}

// All three cells tie for largest, and only the 0 wins in two, on whichever side it is.
test "one good way of breaking a tie is enough" {
  board = Board.drawn(3, each([".1.", "20."], ["1..", "02."]))
  expect not Habit.largest_patch.surely_loses(board, 2, 100)
}

test "a search that gives up vouches for nothing" {
  expect Habit.largest_patch.surely_loses(trap, 2, 2)
  expect not Habit.largest_patch.surely_loses(trap, 2, 1)
}
