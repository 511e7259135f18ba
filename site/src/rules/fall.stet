// What happens when a patch is removed: the cells above it fall, and change color on the way.
import ./board { Board, Cycle, Hue, Spot }
import ./patch { is_same_from_any_cell, patch_at }

// Returns the color that a cell has after falling this many rows.
pub fn advance(hue: Hue, rows: Size, cycle: Cycle) -> Hue { (hue + rows) % cycle }

// Each row is one step, and the step after the last color is the first.
pub proof fn each_row_is_one_step(hue: Hue, rows: u16, cycle: Cycle) {
  require hue < cycle

  spec before = advance(hue, rows, cycle)
  claim advance(hue, 0, cycle) == hue
  claim advance(hue, Int(rows) + 1, cycle) == if before == cycle - 1 { 0 } else { before + 1 }
}

// A cell falls one row for each removed cell that's below it.
pub fn rows_fallen(removed: [Spot], spot: Spot) -> Size {
  claim result == gaps_below(removed, spot.column, spot.row)

  var gaps = 0
  for row in 0..spot.row {
    if removed.has(Spot { ..spot, row }) { gaps += 1 }
  }

  gaps
}

pub spec fn gaps_below(removed: [Spot], column: Int, row: Int) -> Int {
  range_list(0, row).count(below => removed.has(Spot { column, row: below }))
}

// Lists where each cell that falls comes to rest.
pub fn landing_spots(board: Board, removed: [Spot]) -> List<Spot> {
  claim every landing: Spot {
    result.has(landing) == any start in board.spots() { falls_to(removed, start, landing) }
  }

  var landings = List<Spot>()
  for spot in board.spots() {
    rows = rows_fallen(removed, spot)
    if rows > 0 and not removed.has(spot) { landings.push(Spot { ..spot, row: spot.row - rows }) }
  }

  landings
}

spec fn falls_to(removed: [Spot], start: Spot, landing: Spot) -> Bool {
  not removed.has(start)
    and landing.column == start.column
    and 0 < start.row - landing.row == gaps_below(removed, start.column, start.row)
}

// `after` has just the cells of `before` that weren't removed. Each has closed the gaps below it,
// and its color has advanced by exactly the number of rows that it fell.
spec fn is_drained(before: [Hue], after: [Hue], column: Int, removed: [Spot], cycle: Int) -> Bool {
  after.size == before.size - gaps_below(removed, column, before.size)
    and every row in 0..before.size {
      fell = gaps_below(removed, column, row)
      removed.has(Spot { column, row }) or after.get(row - fell) == (before[row] + fell) % cycle
    }
}

fn drain_column(hues: [Hue], column: Int, removed: [Spot], cycle: Cycle) -> List<Hue> {
  claim is_drained(hues, result, column, removed, cycle)
  claim every hue in result { hue < cycle }

  var kept = List<Hue>()
  for row, hue in hues {
    if not removed.has(Spot { column, row }) { kept.push(advance(hue, row - kept.size, cycle)) }
  }

  kept
}

// Returns the board that's left when these cells are removed.
pub fn drain(board: Board, removed: [Spot]) -> Board {
  claim result.cycle == board.cycle and result.columns.size == board.columns.size
  claim every column in 0..board.columns.size {
    is_drained(board.columns[column], result.columns[column], column, removed, board.cycle)
  }

  claim terminates
  claim never panics

  var columns = List<List<Hue>>()
  for column, hues in board.columns {
    columns.push(drain_column(hues, column, removed, board.cycle))
  }

  Board(board.cycle, columns)
}

// Returns the board that's left when the patch at this spot is tapped.
pub fn after_tap(board: Board, spot: Spot) -> Board { drain(board, patch_at(board, spot)) }

// A finger previews a patch at one cell, and may clear it at another.
pub proof fn any_cell_of_a_patch_makes_the_same_move(board: Board, previewed: Spot, tapped: Spot) {
  require patch_at(board, previewed).has(tapped)
  claim after_tap(board, tapped) == after_tap(board, previewed)

  is_same_from_any_cell(
    board,
    previewed,
    patch_at(board, previewed),
    tapped,
    patch_at(board, tapped),
  )
  order_is_ignored(board, patch_at(board, previewed), patch_at(board, tapped))
}

proof fn order_is_ignored(board: Board, one: [Spot], other: [Spot]) {
  require every spot: Spot { one.has(spot) == other.has(spot) }
  claim drain(board, one) == drain(board, other)

  (left, right) = (drain(board, one).columns, drain(board, other).columns)
  prove every column, hues in board.columns { left[column] == right[column] } by {
    agree_below(hues, column, board.cycle, (one, left[column]), (other, right[column]), hues.size)
  }
}

// Each pair is the cells that were removed, and what's left of the column.
proof fn agree_below(
  hues: [Hue],
  column: Int,
  cycle: Cycle,
  one: ([Spot], [Hue]),
  other: ([Spot], [Hue]),
  rows: Int,
) {
  require every spot: Spot { one.0.has(spot) == other.0.has(spot) }
  require is_drained(hues, one.1, column, one.0, cycle)
    and is_drained(hues, other.1, column, other.0, cycle)
  require 0 <= rows <= hues.size
  claim gaps_below(one.0, column, rows) == gaps_below(other.0, column, rows)
  claim every row in 0..rows - gaps_below(one.0, column, rows) {
    one.1.get(row) == other.1.get(row)
  }

  if rows > 0 { agree_below(hues, column, cycle, one, other, rows - 1) }
}

// The harm to rule out is a surprise: a cell that had no gap below it moves, or changes color.
pub proof fn resting_cells_are_left_alone(board: Board, removed: [Spot], spot: Spot) {
  require board.has(spot)
  require every row in 0..=spot.row { not removed.has(Spot { column: spot.column, row }) }
  claim drain(board, removed).hue_at(spot) == board.hue_at(spot)
}
