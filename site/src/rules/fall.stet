// What happens when a patch is removed: the cells above it fall, and change color on the way.
import ./board { Board, Cycle, Hue, Spot }
import ./patch { patch_at }

// Returns the color that a cell has after falling this many rows.
pub fn advance(hue: Hue, rows: Size, cycle: Cycle) -> Hue { (hue + rows) % cycle }

// Each row is one step, and the step after the last color is the first.
pub proof fn each_row_is_one_step(hue: Hue, rows: u16, cycle: Cycle) {
  require hue < cycle

  spec before = advance(hue, rows, cycle)
  claim advance(hue, 0, cycle) == hue
  claim advance(hue, Int(rows) + 1, cycle) == if before == cycle - 1 { 0 } else { before + 1 }
}

// A cell falls one row for each removed cell that's below it.
pub fn rows_fallen(removed: [Spot], spot: Spot) -> Size {
  claim result == gaps_below(removed, spot.column, spot.row)

  var gaps = 0
  for row in 0..spot.row {
    if removed.has(Spot { ..spot, row }) { gaps += 1 }
  }

  gaps
}

spec fn gaps_below(removed: [Spot], column: Int, row: Int) -> Int {
  range_list(0, row).count(below => removed.has(Spot { column, row: below }))
}

// `after` has just the cells of `before` that weren't removed. Each has closed the gaps below it,
// and its color has advanced by exactly the number of rows that it fell.
spec fn is_drained(before: [Hue], after: [Hue], column: Int, removed: [Spot], cycle: Int) -> Bool {
  after.size == before.size - gaps_below(removed, column, before.size)
    and every row in 0..before.size {
      fell = gaps_below(removed, column, row)
      removed.has(Spot { column, row }) or after.get(row - fell) == (before[row] + fell) % cycle
    }
}

fn drain_column(hues: [Hue], column: Int, removed: [Spot], cycle: Cycle) -> List<Hue> {
  claim is_drained(hues, result, column, removed, cycle)
  claim every hue in result { hue < cycle }

  var kept = List<Hue>()
  for row, hue in hues {
    if not removed.has(Spot { column, row }) { kept.push(advance(hue, row - kept.size, cycle)) }
  }

  kept
}

// Returns the board that's left when these cells are removed.
pub fn drain(board: Board, removed: [Spot]) -> Board {
  claim result.cycle == board.cycle and result.columns.size == board.columns.size
  claim every column in 0..board.columns.size {
    is_drained(board.columns[column], result.columns[column], column, removed, board.cycle)
  }

  var columns = List<List<Hue>>()
  for column, hues in board.columns {
    columns.push(drain_column(hues, column, removed, board.cycle))
  }

  Board(board.cycle, columns)
}

// Returns the board that's left when the patch at this spot is tapped.
pub fn after_tap(board: Board, spot: Spot) -> Board { drain(board, patch_at(board, spot)) }

// The harm to rule out is a surprise: a cell that had no gap below it moves, or changes color.
pub proof fn resting_cells_are_left_alone(board: Board, removed: [Spot], spot: Spot) {
  require board.has(spot)
  require every row in 0..=spot.row { not removed.has(Spot { column: spot.column, row }) }
  claim drain(board, removed).hue_at(spot) == board.hue_at(spot)
}
