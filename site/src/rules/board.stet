// The grid that's wrapped around a bubble.
import json { Json }

// How many colors a bubble's cycle has. The page has five to paint with.
pub type Cycle = Int where 2 <= it <= 5

// A place in the cycle of colors.
pub type Hue = Int where 0 <= it < 5

// Rows are counted up from the bottom, and both numbers start at 0.
pub data Spot { column: Int, row: Int }
Spot is Json

// Each column lists its cells from the bottom up, so a cell can never hang over a gap.
pub type Board { pub readonly cycle: Cycle, pub readonly columns: List<List<Hue>> }
  // A color from outside the cycle would change in a fall of no rows.
  claim is_in_cycle(@cycle, @columns)

pub spec fn is_in_cycle(cycle: Int, columns: [List<Hue>]) -> Bool {
  every hues in columns {
    every hue in hues { hue < cycle }
  }
}

pub fn Board.new(cycle: Cycle, take columns: List<List<Hue>>) -> Board {
  proved require is_in_cycle(cycle, columns)

  Board { cycle, columns }
}

// Returns none if a color is outside the cycle.
pub fn Board.checked(cycle: Cycle, take columns: List<List<Hue>>) -> Board? {
  claim (result is not none) == is_in_cycle(cycle, columns)

  if columns.any(hues => hues.any(hue => hue >= cycle)) { return none }
  Board { cycle, columns }
}

// Claims read a board with this, so that they don't share a slip in `has` or `hue_at`.
pub spec fn cell_at(board: Board, spot: Spot) -> Hue? {
  hues = try board.columns.get(spot.column)
  hues.get(spot.row)
}

pub fn Board.width(self) -> Size { @columns.size }

pub fn Board.height(self) -> Size { @columns.map(hues => hues.size).max() else 0 }

pub fn Board.has(self, spot: Spot) -> Bool {
  claim result == (cell_at(self, spot) is not none)

  0 <= spot.column < @columns.size and 0 <= spot.row < @columns[spot.column].size
}

pub fn Board.hue_at(self, spot: Spot) -> Hue? {
  claim result == cell_at(self, spot)

  if @has(spot) { @columns[spot.column][spot.row] } else { none }
}

pub fn Board.cell_count(self) -> Int { @columns.sum(hues => hues.size) }

pub fn Board.is_empty(self) -> Bool {
  claim result == every column in 0..@columns.size { @columns[column].size == 0 }

  @columns.all(hues => hues.is_empty())
}

// Lists the spots that have a cell.
pub fn Board.spots(self) -> List<Spot> {
  claim every spot: Spot { result.has(spot) == (cell_at(self, spot) is not none) }

  var spots = List<Spot>()
  for column, hues in @columns {
    for row in 0..hues.size {
      invariant every spot: Spot {
        spots.has(spot)
          == (@has(spot) and (spot.column < column or (spot.column == column and spot.row < row)))
      }

      spots.push(Spot { column, row })
    }
  }

  spots
}

// The first column and the last meet at the back of the bubble.
pub fn Board.left_of(self, spot: Spot) -> Spot {
  Spot { ..spot, column: if spot.column == 0 { @width() - 1 } else { spot.column - 1 } }
}

pub fn Board.right_of(self, spot: Spot) -> Spot {
  Spot { ..spot, column: if spot.column == @width() - 1 { 0 } else { spot.column + 1 } }
}

pub fn Spot.above(self) -> Spot { Spot { ..self, row: @row + 1 } }

pub fn Spot.below(self) -> Spot { Spot { ..self, row: @row - 1 } }

pub fn Board.around(self, spot: Spot) -> [Spot; 4] {
  [@left_of(spot), @right_of(spot), spot.above(), spot.below()]
}

// Reads a board that's drawn top row first, with a digit for each hue and a dot for no cell.
pub fn Board.drawn(cycle: Cycle, rows: [Str]) -> Board {
  var columns = List.filled(rows[0].size, List<Hue>())
  for row in rows.reversed() {
    for column, mark in row.bytes {
      if mark.to_digit(10) is some(hue) { columns[column].push(hue) }
    }
  }

  Board.checked(cycle, columns) else panic("a color is outside the cycle")
}
