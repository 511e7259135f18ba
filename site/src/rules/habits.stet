// Ways of playing that take no planning, and whether they can win.
import ./board { Board, Spot }
import ./fall { drain }
import ./patch { all_patches }

// A player always clears the largest patch, or always leaves the fewest patches.
pub type Habit = largest_patch | fewest_patches

// No other patch suits the habit better than this one, though some may tie with it.
spec fn suits(habit: Habit, board: Board, patch: [Spot]) -> Bool {
  every other in all_patches(board) {
    match habit {
      :largest_patch => patch.size >= other.size
      :fewest_patches =>
        all_patches(drain(board, patch)).size <= all_patches(drain(board, other)).size
    }
  }
}

// Some way of breaking the ties empties the board within this many moves.
pub spec fn can_win(habit: Habit, board: Board, moves: Int) -> Bool {
  if board.is_empty() { return true }
  if moves <= 0 { return false }
  any patch in all_patches(board) {
    suits(habit, board, patch) and can_win(habit, drain(board, patch), moves - 1)
  }
}

// Follows every way of breaking the ties, and returns true if they all lose. They can run to tens
// of thousands, so it gives up and returns false rather than move on from over `board_limit`
// boards.
pub fn Habit.surely_loses(self, start: Board, moves: Int, board_limit: Int) -> Bool {
  claim if result { not can_win(self, start, moves) }

  var boards = Set.of([start]), followed = 0
  for done in 0..moves {
    invariant if can_win(self, start, moves) {
      any board in boards { can_win(self, board, moves - done) }
    }

    followed += boards.size
    if followed > board_limit or boards.any(board => board.is_empty()) { return false }
    boards = @after_a_move(boards)
  }

  not boards.any(board => board.is_empty())
}

fn Habit.after_a_move(self, boards: Set<Board>) -> Set<Board> {
  claim every board in boards {
    every patch in all_patches(board) {
      if suits(self, board, patch) { result.has(drain(board, patch)) }
    }
  }

  var next = Set<Board>()
  for board in boards {
    for patch in @choices(board) { _ = next.add(drain(board, patch)) }
  }

  next
}

fn Habit.choices(self, board: Board) -> List<List<Spot>> {
  claim every patch in all_patches(board) { result.has(patch) == suits(self, board, patch) }

  costed = all_patches(board).map(patch => (@cost(board, patch), patch))
  least = costed.map(((cost, _)) => cost).min()
  costed.filter(((cost, _)) => cost == least).map(((_, patch)) => patch)
}

fn Habit.cost(self, board: Board, patch: [Spot]) -> Int {
  match self {
    :largest_patch => -patch.size
    :fewest_patches => all_patches(drain(board, patch)).size
  }
}
