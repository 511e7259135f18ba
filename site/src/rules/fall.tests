import ./samples { Sketch }

fn tapped(cycle: Cycle, rows: [Str], column: Int, row: Int) -> Board {
  after_tap(Board.drawn(cycle, rows), Spot { column, row })
}

test "a cell advances one color for each row that it falls" {
  expect tapped(4, ["11.", "10.", "002"], 0, 0) == Board.drawn(4, ["2..", "232"])
}

test "the color after the last is the first" {
  expect tapped(3, ["2..", "011"], 0, 0) == Board.drawn(3, ["011"])
}

test "a fall as long as the cycle ends on the color that it began with" {
  expect tapped(3, ["1..", "0..", "0..", "012"], 0, 1) == Board.drawn(3, ["112"])
}

test "cells between two arms of a patch fall less far than those above both" {
  expect tapped(5, ["2..", "00.", "20.", "001"], 0, 0) == Board.drawn(5, ["4..", "3.1"])
}

test "a patch across the back drains the columns at both ends" {
  expect tapped(3, ["1221", "0120"], 3, 0) == Board.drawn(3, [".22.", "2122"])
}

// Tapping every cell takes time with the cube of their number. The largest bubble has 60.
type SmallSketch = Sketch where it.board().cell_count() <= 200

test "a tap removes as many cells as its patch has" (sketch: SmallSketch) {
  board = sketch.board()
  for spot in board.spots() {
    expect after_tap(board, spot).cell_count() == board.cell_count() - patch_at(board, spot).size
  }
}

// This model lets the cells fall one row at a time, as a player sees them do.
fn fall_slowly(hues: [Hue], column: Int, removed: [Spot], cycle: Int) -> List<Hue> {
  var cells = List<Int?>()
  for row, hue in hues {
    cells.push(if removed.has(Spot { column, row }) { none } else { Int(hue) })
  }

  for _ in 0..cells.size {
    for row in 1..cells.size {
      if cells[row - 1] is none and cells[row] is some(hue) {
        cells[row - 1] = if hue + 1 == cycle { 0 } else { hue + 1 }
        cells[row] = none
      }
    }
  }

  cells.filter_map(cell => Hue.of(try cell))
}

test "draining matches a fall of one row at a time" (cycle: Cycle, cells: List<(Hue, Bool)>) {
  hues: List<Hue> = cells.map(((hue, _)) => hue % cycle)
  var removed = List<Spot>()
  for row, (_, is_removed) in cells {
    if is_removed { removed.push(Spot { column: 0, row }) }
  }

  board = Board(cycle, [hues])
  expect drain(board, removed).columns[0] == fall_slowly(hues, 0, removed, cycle)
}

test "a cell lands as many rows down as there were gaps below it" {
  board = Board.drawn(3, ["2..", "00.", "201", "001"])
  expect landing_spots(board, patch_at(board, Spot { column: 0, row: 0 }))
    == [Spot { column: 0, row: 0 }, Spot { column: 0, row: 1 }]
}
