// Looks for ways to clear a board. Nothing here is trusted: a route is played through before the
// page relies on it.
import ./board { Board, Spot }
import ./fall { drain }
import ./patch { all_patches }

data Attempt { board: Board, taps: List<Spot>, scatter: Int }

// Returns a route of at most `move_limit` taps, or none if it finds none, though there may be one.
// After each move it goes on from only the `breadth` boards that look best.
pub fn find_route(board: Board, move_limit: Int, breadth: Size) -> List<Spot>? {
  var attempts: List<Attempt> = [Attempt { board, taps: [], scatter: scatter(board) }]
  for _ in 0..move_limit {
    if attempts.any(attempt => attempt.board.is_empty()) { break }
    attempts = most_promising(attempts.flat_map(next_attempts), breadth)
  }

  winner = try attempts.first_where(attempt => attempt.board.is_empty())
  winner.taps
}

fn next_attempts(attempt: Attempt) -> List<Attempt> {
  all_patches(attempt.board).map(patch => {
    board = drain(attempt.board, patch)
    Attempt { scatter: scatter(board), taps: attempt.taps + [patch[0]], board }
  })
}

// Taps in another order often lead to the same board, which is only kept once.
fn most_promising(take attempts: List<Attempt>, breadth: Size) -> List<Attempt> {
  attempts.sort_by(attempt => (attempt.scatter, attempt.board.cell_count()))
  var kept = List<Attempt>()
  for attempt in take attempts {
    if kept.size == breadth { break }
    if not kept.any(other => other.board == attempt.board) { kept.push(attempt) }
  }

  kept
}

// Estimates the number of patches without finding them, as cells less joins plus solid squares.
// That's Euler's formula, and it only misses a patch that forms a ring.
fn scatter(board: Board) -> Int {
  var total = 0
  for column, hues in board.columns {
    beside = board.columns[(column + 1) % board.width()]
    for row, hue in hues {
      joins_up = hues.get(row + 1) == hue
      joins_right = beside.get(row) == hue
      if not joins_up { total += 1 }
      if joins_right and not (joins_up and beside.get(row + 1) == hue) { total -= 1 }
    }
  }

  total
}

// Counts the moves that it takes to clear a board by always tapping its largest patch.
pub fn hasty_move_count(take board: Board) -> Int {
  var left = board, moves = 0
  loop {
    largest = all_patches(left).max_by(patch => patch.size) else return moves
    left = drain(left, largest)
    moves += 1
  }
}
