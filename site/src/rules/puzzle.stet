// A bubble that can be offered to a player.
import ./board { Board, Spot }
import ./fall { after_tap }

// Returns true if each tap in turn lands on a cell, and they leave the board empty.
pub fn clears(board: Board, taps: [Spot]) -> Bool {
  claim terminates
  claim never panics except ["deep recursion"]

  first = taps.first() else return board.is_empty()
  board.has(first) and clears(after_tap(board, first), taps[1..])
}

// Other files can't build one of these, so every bubble comes with a way to clear it in time.
pub type Puzzle {
  pub readonly board: Board,
  pub readonly move_limit: Int,
  pub readonly solution: List<Spot>,
}
  claim clears(@board, @solution) and 1 <= @solution.size <= @move_limit

// Plays the solution through, and returns none unless it clears the board within the limit.
pub fn Puzzle.checked(board: Board, move_limit: Int, solution: [Spot]) -> Puzzle? {
  claim (result is not none) == (clears(board, solution) and 1 <= solution.size <= move_limit)
  claim if result is some(puzzle) { puzzle.board == board and puzzle.move_limit == move_limit }

  if not (1 <= solution.size <= move_limit and clears(board, solution)) { return none }
  Puzzle { board, move_limit, solution }
}

// The score to match. A player may find a shorter way than the page did.
pub fn Puzzle.par(self) -> Int { @solution.size }
