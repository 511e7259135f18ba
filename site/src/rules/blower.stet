// Makes puzzles by playing the game backward. It starts from an empty bubble, and pushes in one
// patch after another until it's full. Tapping them in the opposite order then clears it.
import random { Rng }
import ./board { Board, Cycle, Hue, Spot }
import ./patch { patch_at }
import ./puzzle { Puzzle }
import ./solver

pub data Recipe {
  columns: Size,
  rows: Size,
  cycle: Cycle,
  // How many more moves than par the counter allows.
  spare_moves: Size,
  // How many shapes are tried for each patch.
  shapes_tried: Size = 12,
}

const candidates_compared = 16
const search_breadth = 16

// The part of a patch that's in one column.
data Run { column: Int, row: Int, length: Int }

// The same seed always gives the same puzzle. Of several candidates, it's the one that most rewards
// looking ahead.
pub fn blow(recipe: Recipe, seed: Int) -> Puzzle {
  var rng = random.new(seed), candidates = List<Puzzle>()
  while candidates.size < candidates_compared {
    candidates.push(candidate(recipe, edit rng) else continue)
  }

  best = candidates.max_by(cost_of_haste) else panic("there are no candidates")
  tightened(best, recipe.spare_moves) else best
}

// This is for a caller that does its own choosing. It returns none if it ran into a dead end.
pub fn blow_once(recipe: Recipe, edit rng: Rng) -> Puzzle? {
  loose = try candidate(recipe, edit rng)
  tightened(loose, recipe.spare_moves) else loose
}

fn candidate(recipe: Recipe, edit rng: Rng) -> Puzzle? {
  (board, taps) = try fill(recipe, edit rng)
  Puzzle.checked(board, taps.size + recipe.spare_moves, taps)
}

fn cost_of_haste(puzzle: Puzzle) -> Int { solver.hasty_move_count(puzzle.board) - puzzle.par() }

// There's often a shorter way to clear a board than the one that it was built from.
fn tightened(puzzle: Puzzle, spare_moves: Int) -> Puzzle? {
  shorter = try solver.find_route(puzzle.board, puzzle.par() - 1, search_breadth)
  Puzzle.checked(puzzle.board, shorter.size + spare_moves, shorter)
}

// Returns a full board and the taps that clear it, or none if it ran into a dead end.
fn fill(recipe: Recipe, edit rng: Rng) -> (Board, List<Spot>)? {
  var board = Board(recipe.cycle, List.filled(recipe.columns, List<Hue>()))
  var taps = List<Spot>()
  while board.cell_count() < recipe.columns * recipe.rows {
    (fuller, tap) = try add_patch(board, recipe, edit rng)
    board = fuller
    taps.insert(0, tap)
  }

  (board, taps)
}

// Tries a few shapes, and keeps the largest that doesn't run into a neighbor of its own color.
fn add_patch(board: Board, recipe: Recipe, edit rng: Rng) -> (Board, Spot)? {
  var best: (Board, Spot)? = none, best_size = 0
  for _ in 0..recipe.shapes_tried {
    runs = random_shape(board, recipe.rows, edit rng)
    size = runs.sum(run => run.length)
    fuller = with_runs(board, runs, rng.below(board.cycle))
    tap = Spot { column: runs[0].column, row: runs[0].row }
    if size > best_size and patch_at(fuller, tap).size == size {
      best = (fuller, tap)
      best_size = size
    }
  }

  best
}

// Starts in a column that has room, and spreads to the right while each run touches the last.
fn random_shape(board: Board, rows: Int, edit rng: Rng) -> List<Run> {
  room = board.columns.map(hues => F64(rows - hues.size))
  var column = rng.weighted(room) else panic("the board is full")
  var runs = List<Run>()
  for _ in 0..rng.between(2, 5) {
    height = board.columns[column].size
    length = min(rng.between(1, 2), rows - height)
    (lowest, highest) = match runs.last() {
      some(last) => (max(0, last.row - length + 1), min(height, last.row + last.length - 1))
      none => (0, height)
    }

    if length == 0 or lowest > highest { break }
    runs.push(Run { column, row: rng.between(lowest, highest), length })
    column = (column + 1) % board.width()
  }

  runs
}

// This is a fall in reverse, so the cells that are pushed up step backward through the cycle.
fn with_runs(board: Board, runs: [Run], hue: Hue) -> Board {
  require hue < board.cycle

  cycle = board.cycle
  var columns = board.columns
  for run in runs {
    edit hues = columns[run.column]
    for row in run.row..hues.size { hues[row] = (hues[row] - run.length).floor_mod(cycle) }
    for _ in 0..run.length { hues.insert(run.row, hue) }
  }

  Board(cycle, columns)
}
